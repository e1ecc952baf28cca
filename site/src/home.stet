// The first screen, which says what the page does and starts it.
import icons { Icon }
import ./answer { Spin }
import ./lab
import ./radiator { Radiator }
import ./report
import ./save_warning { SaveWarning }
import ./saving
import ./tally { Tally }

pub view Home() {
  <main class="home">
    <div class="hero">
      <div class="pitch">
        <h1>"Hold the " <em>"Snake"</em> " Still"</h1>
        <p class="lead">
          "Watch a paper snake turn over a radiator, and for a few seconds afterward still things "
          "swell or shrink. That motion isn’t there, but it has a speed and a lifetime. You can "
          "measure yours in about six minutes."
        </p>
        <div class="row">
          <button class="taste" on.click={lab.start_demo(:clockwise, none)}>
            <Icon name={icons.eye}/>"See the illusion first"
          </button>
          <p>"It takes half a minute."</p>
        </div>
        <SaveWarning/>
        <div class="spins">
          for spin in Spin.all { <SpinCard tally={saving.notebook.tally(spin)}/> }
        </div>
        <p class="caution">
          "This shows a moving, high-contrast spiral. Skip it if patterns give you seizures, "
          "migraines or dizziness. Your answers stay in this browser."
        </p>
      </div>
      <div class="scene"><Radiator/></div>
    </div>
    <Steps/>
  </main>
}

view SpinCard(tally: Tally) {
  spin = tally.spin

  <article class="spin" aria-label={spin.label}>
    <h2>
      <Icon name={if spin == :clockwise { icons.rotate_cw } else { icons.rotate_ccw }}/>
      {spin.label}
    </h2>
    <p>"Usually leaves a {spin.aftereffect.name}"<br/>{report.status(tally)}</p>
    <button class="primary" on.click={lab.start_session(spin)}>{report.invitation(tally)}</button>
    if not tally.answers.is_empty() {
      <button on.click={lab.show_results(spin)}>"{spin.label} results"</button>
    }
  </article>
}

view Steps() {
  <ol class="steps">
    <li>
      <h2>"Stare"</h2>
      <p>"Look the turning snake in the eye, and keep looking there when it stops."</p>
    </li>
    <li>
      <h2>"Say what you see"</h2>
      <p>
        "Rings appear for a second, really drifting a little. Press ↑ if they seem to swell and ↓ if they seem to shrink, or use the buttons. Wrong key? Press the other within two seconds. Some questions are easy checks, to catch guessing."
      </p>
    </li>
    <li>
      <h2>"Cancel it"</h2>
      <p>
        "The page steers the drift until it cancels your illusion, after waits of up to eight seconds. Then it plays back what you saw."
      </p>
    </li>
  </ol>
}
