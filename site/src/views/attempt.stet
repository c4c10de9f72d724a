// Changes to the warehouse that may be refused.
import widgets/toasts
import ../desk
import ../rules/warehouse { Refusal, Warehouse }
import ./words

// Makes the change, or else says why it was refused and returns false.
pub fn attempt(make_change: fn(edit Warehouse) fails Refusal) -> ignorable Bool {
  attempt_step(() => desk.change(make_change))
}

// The same, for one of the desk's own steps, such as Undo.
pub fn attempt_step(step: fn() fails Refusal) -> ignorable Bool {
  step() catch reason {
    toasts.show(words.refusal(reason), kind: :error)
    return false
  }

  true
}
