// Why the last float or slide couldn't be done.
import ../rules/money { Denomination }

// `slider` is the one that was moved, or none for the float's box.
pub data Refusal { reason: Text, slider: Denomination? }

pub var shown: Refusal? = none

// How many there have been. It tells a refusal from an earlier one, even with the same reason.
pub var count = 0

pub fn refuse(reason: Str, slider: Denomination? = none) {
  @shown = Refusal { reason, slider }
  @count += 1
}

pub fn clear() { @shown = none }
