import ./answer { Spin }
import ./lab
import ./stage { Stage }

view Page() {
  match lab.screen {
    :home => <Home/>
    :measuring(session) => <Stage session={session}/>
  }
}

view Home() {
  <main class="flow">
    <h1>"Hold the Snake Still"</h1>
    for spin in Spin.all {
      <button on.click={lab.start_session(spin)}>"Measure {spin.name}"</button>
    }
  </main>
}
