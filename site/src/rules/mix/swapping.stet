// The move that the search for a better mix is made of.
part of mix

// Moves money from one compartment to another. Each rounds `worth` down to its own whole packs, so
// R$ 15 from tens to 50c rolls moves R$ 10. Returns none unless the two come to the same money, and
// that's there to take, and fits.
pub fn Mix.with_swap(self, from: Denomination, to: Denomination, worth: Int) -> Mix? {
  claim if result is some(mix) {
    mix.amount == @amount and every kind: Denomination {
      kind == from or kind == to or mix.packs_of(kind) == @packs_of(kind)
    }
  }

  spec taken = worth / from.pack_worth()
  spec given = worth / to.pack_worth()
  claim if from != to
      and worth >= 0
      and worth % from.pack_worth() == 0
      and worth % to.pack_worth() == 0 {
    (result is none) == (taken > @packs_of(from) or @packs_of(to) + given > to.room)
  }

  claim if from != to and result is some(mix) {
    mix.packs_of(from) == @packs_of(from) - taken and mix.packs_of(to) == @packs_of(to) + given
  }

  var packs = @packs
  packs[Int(from)] = try Packs.of(@packs_of(from) - worth / from.pack_worth())
  packs[Int(to)] = try Packs.of(@packs_of(to) + worth / to.pack_worth())
  if total_of(packs) != @amount * 100 or not has_room_for(packs) { return none }
  Mix { amount: @amount, packs }
}
