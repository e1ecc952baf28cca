// Hold the Snake Still measures the motion that's seen after staring at a turning spiral.
import site
import widgets/dialog
import ./answer { Spin }
import ./bracket
import ./candidates
import ./demo { Demo }
import ./demo_stage { DemoStage }
import ./draft { Draft }
import ./home { Home }
import ./lab
import ./notebook { Notebook }
import ./results { Results }
import ./saving
import ./session { Session }
import ./stage { Stage }
import ./tally { Tally }
import ./wake_lock { BrowserWakeLock, WakeLock }

with WakeLock = BrowserWakeLock {}

// The released site works from any folder.
const config = site.Config { base: "./" }

// The claims in this file cover every handler, action and task, including any that's added later.

// A reply is recorded only if a session has just counted it, with that very spin, wait and drift.
// So a check is never recorded as an answer, nor an answer as a check.
claim before Notebook.record(_, reply) { Session.answer returned some(reply) }

// A reply is changed only if a session has just allowed that very change.
claim before Notebook.change_reply(_, _, changed) { Session.change_reply returned some(changed) }

// A tally is erased only after a yes to a question that names its direction.
claim before Notebook.erase(_, spin) {
  any dialog.confirm(question) returned true { asks_to_erase(question, spin) }
}

spec fn asks_to_erase(question: Str, spin: Spin) -> Bool {
  question == "Erase your {spin.name} answers?"
}

// Nothing else is saved, and a notebook is never swapped for a blank one.
claim never uses Storage.set except [saving.record_reply, saving.change_reply, saving.erase_answers]

claim never uses Draft.keep except [saving.save]
claim never uses Notebook.new except [saving.reader, saving.writer]

// Every save starts from what other tabs have saved, and no tally is replaced but by one of theirs.
claim before saving.save { saving.newest_notebook called }
claim never uses Notebook.adopt except [Draft.catch_up]

// No screen finds a speed by itself, where it could mix the answers of two spins or two waits.
claim never uses bracket.find except [Tally.bracket_at]

// Nor does one give a range for anything but a whole tally's answers.
claim never uses candidates.find except [Tally.likely]

// A session is only ever told the clock's time, so staring can't be made up or a gap hidden.
claim before Session.new(_, _, now) { was_read_from_clock(now) }
claim before Session.next_frame(_, now) { was_read_from_clock(now) }
claim before Session.answer(_, _, now) { was_read_from_clock(now) }
claim before Session.change_reply(_, _, now) { was_read_from_clock(now) }

// So is a demonstration.
claim before Demo.new(_, _, now) { was_read_from_clock(now) }
claim before Demo.next_frame(_, now) { was_read_from_clock(now) }

spec fn was_read_from_clock(now: Int) -> Bool {
  any Clock.now() returned time { time.ms() == now }
}

view Page() {
  match lab.screen {
    :home => <Home/>
    :measuring(session) => <Stage session={session}/>
    :results(spin, was_discarded) => <Results spin={spin} was_discarded={was_discarded}/>
    :demonstrating(demo) => <DemoStage demo={demo}/>
  }
}
