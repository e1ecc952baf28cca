// The screen that shows the illusion by itself, or shows it being canceled.
import icons { Icon }
import ./demo { Demo, seconds_stopped }
import ./disc { Disc }
import ./lab
import ./report
import ./session { Interruption }
import ./stage { reason }

pub view DemoStage(demo: Demo) {
  live shown = demo.picture()

  fn leave() {
    if demo.curve is none { lab.go_home() } else { lab.show_results(demo.spin) }
  }

  <main class="stage" tabindex="-1" autofocus={demo.is_running()} on.keydown.escape={leave()}>
    <header>
      <button class="ghost" on.click={leave()}><Icon name={icons.arrow_left}/>"Leave"</button>
    </header>
    <div class="window">
      <Disc picture={@shown} label={@shown.pattern.label()} on.lost={lab.lose_picture()}/>
      if demo.part() == :over { <Ending demo={demo}/> }
      if demo.part() is :broken_off(cause) { <BreakNotice demo={demo} cause={cause}/> }
    </div>
    <footer><p role="status">{caption(demo)}</p></footer>
  </main>
}

fn caption(demo: Demo) -> Str {
  match demo.part() {
    :staring => "Look the snake in the eye until it stops."
    :stopped if demo.curve is none => "It has stopped. Keep looking."
    :stopped => "Is it holding still? Keep looking."
    :over => "That’s all."
    :broken_off(_) => "Paused."
  }
}

view BreakNotice(demo: Demo, cause: Interruption) {
  <section class="notice">
    <h2>{reason(cause)}</h2>
    <p>"The illusion needs one unbroken look."</p>
    <button class="primary" autofocus on.click={lab.start_demo(demo.spin, demo.curve)}>
      "Stare again"
    </button>
  </section>
}

view Ending(demo: Demo) {
  <section class="notice">
    if demo.curve is none {
      <h2>"It never moved"</h2>
      <p>
        "For the last {seconds_stopped} seconds, not one pixel changed. Any "
        "{demo.spin.aftereffect.name} was yours. To find its speed, you’ll stare again "
        "and say whether some rings seem to swell or shrink."
      </p>
      <button class="primary" autofocus on.click={lab.start_session(demo.spin)}>
        "Measure it"
      </button>
    } else {
      <h2>"It never stopped"</h2>
      <p>
        "The snake kept moving against your curve, and really got "
        "{report.growth_in_words(demo.growth())}. If it looked still, you measured yourself well."
      </p>
      <button class="primary" autofocus on.click={lab.show_results(demo.spin)}>
        "Back to the results"
      </button>
    }
    <button class="ghost" on.click={lab.start_demo(demo.spin, demo.curve)}>"Watch again"</button>
  </section>
}
