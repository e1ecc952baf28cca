// The screen that shows what's been measured, for one direction of spin at a time.
import icons { Icon }
import extra/data_table
import widgets/dialog
import widgets/tabs
import ./answer { Spin, Wait }
import ./candidates { Estimate, Likely }
import ./chart { Chart }
import ./curves { Curve }
import ./lab
import ./replay { Replay }
import ./report
import ./save_warning { SaveWarning }
import ./saving
import ./tally { Tally }
import ./verdict

pub view Results(spin: Spin, was_discarded: Bool) {
  // The screen before this one may have been scrolled.
  task start_at_top { Window.scroll_into_view("top") }

  <main class="flow results">
    <nav id="top">
      <button class="ghost" on.click={lab.go_home()}>
        <Icon name={icons.arrow_left}/>"Back to the start"
      </button>
      <tabs.Tabs
        id="spins"
        aria-label="Direction of spin"
        items={Spin.all}
        selected={spin}
        on.select={lab.show_results(value)}
      >
        view label(choice) { {choice.label} }
      </tabs.Tabs>
    </nav>
    <SaveWarning/>
    if was_discarded {
      <p class="alert warning" role="alert">
        "That session was discarded, because you missed two easy checks. Press ↑ for swelling and "
        "↓ for shrinking."
      </p>
    }
    <tabs.Panel id="spins">
      <Findings key={spin.name} tally={saving.notebook.tally(spin)}/>
    </tabs.Panel>
    <dialog.ConfirmDialog/>
  </main>
}

view Findings(tally: Tally) {
  live finding = verdict.find(tally)
  live estimate: Estimate? = match @finding {
    :fading(curve) => Estimate { curve, likely: tally.likely() }
    else => none
  }

  <div class="findings">
    <div class="verdict">
      <hgroup>
        <p class="status-line">
          <span>{report.status(tally)}</span>
          if report.checks(tally) is some(checks) { <span class="checks">{checks}</span> }
        </p>
        <h1>{report.headline(@finding)}</h1>
        <p>{report.explanation(@finding, tally.spin)}</p>
      </hgroup>
      if @estimate is some(estimate) {
        <Figures tally={tally} curve={estimate.curve} likely={estimate.likely}/>
      }
    </div>
    if @estimate is some(estimate) {
      <Replay tally={tally} estimate={estimate}/>
      <div class="row actions">
        <button class="primary" on.click={lab.start_demo(tally.spin, estimate.curve)}>
          "Hold the snake still"
        </button>
        <button on.click={lab.start_session(tally.spin)}>{report.invitation(tally)}</button>
        <p class="muted">"Put your curve to the test, or sharpen it with another session."</p>
      </div>
    } else {
      <div class="row actions">
        <button class="primary" on.click={lab.start_session(tally.spin)}>
          {report.invitation(tally)}
        </button>
      </div>
      if not tally.answers.is_empty() { <Chart tally={tally}/> }
    }
    <Readings tally={tally}/>
  </div>
}

view Figures(tally: Tally, curve: Curve, likely: Likely) {
  <dl class="figures">
    <div>
      <dt>"Speed"</dt>
      <dd>{report.first_speed(tally) else ""}</dd>
      <dd class="range">{report.likely_speed(tally, likely) else ""}</dd>
      <dd>"as the spin stops"</dd>
    </div>
    <div>
      <dt>"Half-life"</dt>
      <dd>{report.half_life(curve)}</dd>
      <dd class="range">{report.likely_half_life(curve, likely)}</dd>
      <dd>"until half is left"</dd>
    </div>
    <div>
      <dt>"Lifetime"</dt>
      <dd>{report.lifetime(curve)}</dd>
      <dd class="range">{report.likely_lifetime(curve, likely)}</dd>
      <dd>"until a tenth is left"</dd>
    </div>
  </dl>
}

view Readings(tally: Tally) {
  live rows = Wait.all.map(wait => report.reading(tally, wait))
  live columns = [
    data_table.column("wait", "Wait", sortable: false),
    data_table.column("answers", "You said", sortable: false),
    data_table.column("bracket", "Answers on each side", sortable: false),
    data_table.column("canceling", "Canceling drift", sortable: false, numeric: true),
  ]
  live table = data_table.table(@rows, row => row.wait, @columns)

  <section class="readings">
    <h2>"The drift that held the rings still"</h2>
    <p class="muted">
      "At −3%/s the rings really shrink by 3% a second. If that makes them look still, you’re seeing "
      "a swelling of the same speed. A drift is only given once a lower one has looked like "
      "shrinking and a higher one like swelling."
    </p>
    <data_table.Table table={@table} label="Canceling drifts"/>
    if not tally.answers.is_empty() {
      <button class="ghost" on.click={saving.ask_to_erase(tally.spin)}>
        <Icon name={icons.trash}/>"Erase these answers"
      </button>
    }
  </section>
}
