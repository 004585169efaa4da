import extra/undo { History }
import ./choices { Choices }
import ./species { Species }

// All that the page's figures depend on. The species is the one that the leasing panel stays on.
pub data Snapshot { choices: Choices, lease_species: Species? = none }

// The presses in a row that can be undone, and the choices that the latest of them left.
pub type UndoOffer {
  history: History<Snapshot> = History<Snapshot>.new(max_steps: Size.max_items()),
  left: Choices = Choices {},
}
  claim @history.max_steps == Size.max_items()

pub fn UndoOffer.new() -> UndoOffer {
  claim not result.is_open()

  UndoOffer {}
}

pub fn UndoOffer.is_open(self) -> Bool { @history.can_undo() }

// Any choices but those that the latest press or undo left end the offer.
pub fn UndoOffer.seeing(take self, choices: Choices) -> UndoOffer {
  claim if choices == @left { result == self } else { not result.is_open() }

  if choices == @left { self } else { UndoOffer { left: choices } }
}

// A press that changed no choice isn't counted.
pub fn UndoOffer.after_press(take self, before: Snapshot, after: Choices) -> UndoOffer {
  claim if after == before.choices == @left { result == self }

  var offer = @seeing(before.choices)
  if after != before.choices { offer.history.record(before) }
  offer.left = after
  offer
}

// Gives what's still on offer, and what to go back to.
pub fn UndoOffer.undone(take self, now: Snapshot) -> (UndoOffer, Snapshot) {
  var offer = @seeing(now.choices), snapshot = now
  offer.history.undo(edit snapshot)
  offer.left = snapshot.choices
  (offer, snapshot)
}

pub proof fn undo_brings_back_what_a_press_replaced(
  offer: UndoOffer,
  before: Snapshot,
  after: Snapshot,
) {
  require after.choices != before.choices

  spec pressed = offer.after_press(before, after.choices)
  claim pressed.is_open() and pressed.undone(after).1 == before
}

pub proof fn two_presses_are_undone_latest_first(first: Snapshot, second: Snapshot, now: Snapshot) {
  require first.choices != second.choices and second.choices != now.choices

  spec pressed = UndoOffer().after_press(first, second.choices).after_press(second, now.choices)
  spec once = pressed.undone(now)
  spec twice = once.0.undone(once.1)
  claim once.1 == second and twice.1 == first and not twice.0.is_open()
}

pub proof fn undo_never_loses_a_later_change(
  offer: UndoOffer,
  before: Snapshot,
  after: Choices,
  now: Snapshot,
) {
  require now.choices != after
  claim offer.after_press(before, after).undone(now).1 == now
}
