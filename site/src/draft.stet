// One tab's copy of the notebook, which runs ahead of the saved one while the browser refuses it.
import ./answer { Spin }
import ./notebook { Notebook }

pub type Draft {
  pub readonly book: Notebook,
  pub readonly saved: Notebook,  // What was saved when this tab last looked.
  // The directions whose refused changes gave way to another tab's.
  pub readonly dropped: Set<Spin>,
}

pub fn Draft.new(saved: Notebook) -> Draft { Draft { book: saved, saved, dropped: Set() } }

pub fn Draft.is_unsaved(self) -> Bool { @book != @saved }

// Takes a change that this tab has made, and has tried to save.
pub fn Draft.keep(edit self, book: Notebook, was_saved: Bool) {
  claim @book == book and @saved == if was_saved { book } else { old @saved }
  claim identical(@dropped, old @dropped)

  @book = book
  if was_saved { @saved = book }
}

// Takes in what other tabs have saved or erased.
pub fn Draft.catch_up(edit self, newest: Notebook) {
  claim @saved == newest

  // Saving this draft would undo nothing that another tab has done.
  claim every spin: Spin {
    if newest.tally(spin) != old @saved.tally(spin) { @book.tally(spin) == newest.tally(spin) }
  }

  // Refused changes are lost only where another tab has been, and just then is the player told.
  claim every spin: Spin {
    if newest.tally(spin) == old @saved.tally(spin) { @book.tally(spin) == old @book.tally(spin) }
  }

  claim every spin: Spin {
    had_refused = old @book.tally(spin) != old @saved.tally(spin)
    gave_way = had_refused and newest.tally(spin) != old @saved.tally(spin)
    @dropped.has(spin) == (old @dropped.has(spin) or gave_way)
  }

  for spin in Spin.all {
    if newest.tally(spin) == @saved.tally(spin) { continue }
    if @book.tally(spin) != @saved.tally(spin) { @dropped.add(spin) }
    @book.adopt(newest.tally(spin))
  }

  @saved = newest
}
