// Everything that the page saves: one tally for each direction of spin.
import json { Json }
import ./answer { Reply, Spin }
import ./tally { Outcome, Tally }

pub type Notebook { clockwise: Tally, counterclockwise: Tally }
  claim @clockwise.spin == :clockwise and @counterclockwise.spin == :counterclockwise

  // No change, even one that's added later, touches both tallies.
  claim every method {
    identical(@clockwise, old @clockwise) or identical(@counterclockwise, old @counterclockwise)
  }

pub Notebook is Json

pub fn Notebook.new() -> Notebook {
  Notebook { clockwise: Tally(:clockwise), counterclockwise: Tally(:counterclockwise) }
}

pub fn Notebook.tally(self, spin: Spin) -> read Tally {
  claim result.spin == spin
  claim every given in result.answers { given.spin == spin }

  if spin == :clockwise { @clockwise } else { @counterclockwise }
}

pub fn Notebook.record(edit self, reply: Reply) -> Outcome {
  spec spin = reply.spin()
  spec earlier = (old self).tally(spin).answers
  claim if reply is :answer(given) { @tally(spin).answers == earlier + [given] }
  claim if reply is :check(_) { result == :discarded or @tally(spin).answers == earlier }
  claim identical(@tally(spin.opposite()), (old self).tally(spin.opposite()))

  match reply.spin() {
    :clockwise => @clockwise.record(reply)
    :counterclockwise => @counterclockwise.record(reply)
  }
}

// `before` is the notebook as it was just before the reply that's being changed.
pub fn Notebook.change_reply(edit self, before: Notebook, changed: Reply) -> Outcome? {
  spec other = changed.spin().opposite()
  claim identical(@tally(other), (old self).tally(other))

  match changed.spin() {
    :clockwise => @clockwise.change_reply(before.clockwise, changed)
    :counterclockwise => @counterclockwise.change_reply(before.counterclockwise, changed)
  }
}

pub fn Notebook.erase(edit self, spin: Spin) {
  claim identical(@tally(spin), Tally(spin))
  claim identical(@tally(spin.opposite()), (old self).tally(spin.opposite()))

  match spin {
    :clockwise => @clockwise = Tally(spin)
    :counterclockwise => @counterclockwise = Tally(spin)
  }
}

// Puts a tally that another tab has saved in place of this notebook's.
pub fn Notebook.adopt(edit self, tally: Tally) {
  claim identical(@tally(tally.spin), tally)
  claim identical(@tally(tally.spin.opposite()), (old self).tally(tally.spin.opposite()))

  match tally.spin {
    :clockwise => @clockwise = tally
    :counterclockwise => @counterclockwise = tally
  }
}
