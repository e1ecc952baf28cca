import ./answer { Spin }
import ./lab
import ./report
import ./results { Results }
import ./stage { Stage }

view Page() {
  match lab.screen {
    :home => <Home/>
    :measuring(session) => <Stage session={session}/>
    :results(spin) => <Results spin={spin}/>
  }
}

view Home() {
  <main class="flow">
    <h1>"Hold the Snake Still"</h1>
    for spin in Spin.all {
      <button on.click={lab.start_session(spin)}>
        {report.invitation(lab.notebook.tally(spin))}
      </button>
      <button on.click={lab.show_results(spin)}>"{spin.label} results"</button>
    }
  </main>
}
