// Keeps the notebook in the browser's storage, which every tab shares.
//
// A save replaces all that's stored, so each one takes three steps:
// 1. `newest_notebook` reads the storage again, and takes in anything that another tab has saved.
// 2. The change is made to that notebook.
// 3. `save` writes it. The draft keeps it even if the browser refuses, so the next save has it too.
import storage
import widgets/dialog
import ./answer { Reply, Spin }
import ./draft { Draft }
import ./lab
import ./notebook { Notebook }
import ./tally { Outcome }

const notebook_key = "notebook"

// A slot whose save has failed stops hearing other tabs. So this one only reads.
live reader = storage.slot(notebook_key, Notebook(), on.outside_change: take_in_a_save())

// The screens say when a save has failed, since Stet's own notice would hide the answer buttons.
live writer = storage.slot(notebook_key, Notebook(), shows_notice: false)

var draft = Draft(@reader.value)

// A change of reply starts again from the notebook that the reply was added to.
data LatestReply { spin: Spin, added_to: Notebook }

var latest_reply: LatestReply? = none

pub live notebook = @draft.book
pub live is_unsaved = @draft.is_unsaved()
pub live dropped = Spin.all.filter(spin => @draft.dropped.has(spin))
pub live is_unreadable = @reader.is_unreadable

pub fn record_reply(reply: Reply) -> Outcome {
  claim Notebook.record(_, reply) called

  var book = newest_notebook()
  @latest_reply = LatestReply { spin: reply.spin(), added_to: book }
  outcome = book.record(reply)
  save(book)
  outcome
}

// Returns none if the reply has to stand, because another tab has changed its tally since.
pub fn change_reply(changed: Reply) -> Outcome? {
  var book = newest_notebook()
  latest = try @latest_reply
  outcome = book.change_reply(latest.added_to, changed)
  save(book)
  outcome
}

pub action ask_to_erase(spin: Spin) {
  skip if running

  question = "Erase your {spin.name} answers?"
  detail = "The {spin.opposite().name} ones are kept."
  if await dialog.confirm(question, detail, accept: "Erase", is_destructive: true) {
    erase_answers(spin)
  }
}

fn erase_answers(spin: Spin) {
  var book = newest_notebook()
  book.erase(spin)
  save(book)
}

// Reading again runs `take_in_a_save`, if there's one that this tab hasn't heard of.
fn newest_notebook() -> Notebook {
  @reader.read_again()
  @notebook
}

fn save(book: Notebook) {
  @writer.set(book)
  @draft.keep(book, not @writer.has_failed)
}

fn take_in_a_save() {
  newest = @reader.value
  if newest == @draft.saved { return }  // It was this tab's own.

  // Another tab's reply can be exactly like a refused one, and mustn't be changed in its place.
  if @latest_reply?.spin is some(spin) and newest.tally(spin) != @draft.saved.tally(spin) {
    @latest_reply = none
  }

  @draft.catch_up(newest)
  lab.pause_if_question_is_left_over()
}
