// Entering a new float.
import ../rules/amount { read_amount }
import ./refusals
import ./till

pub fn enter(typed: Str) {
  amount = read_amount(typed) else return refusals.refuse("Enter whole reais, from 1 to 2000.")

  // Each of several floats in a row is worked out from the mix before the first, so that rounding
  // doesn't wear that mix away.
  first = if till.last_cause is :floats(begun) { begun } else { till.mix }
  if first.with_amount(amount, till.locked) is some(resized) {
    till.adjust(resized, :floats(first))
  } else {
    refusals.refuse("R$ {amount} can't be made with those compartments locked.")
  }
}
