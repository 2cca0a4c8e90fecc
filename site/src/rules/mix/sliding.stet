// Moves one compartment's slider, and has the others take up the difference.
part of mix

// Returns none if the unlocked compartments can't take up the difference.
pub fn Mix.with_packs(self, kind: Denomination, packs: Packs, locked: [Denomination]) -> Mix? {
  claim if result is some(mix) {
    mix.packs_of(kind) == packs and @is_kept_by(mix, kind, locked)
  }

  claim every other: Mix {
    if other.packs_of(kind) == packs and @is_kept_by(other, kind, locked) {
      result is some(mix) and not is_closer(other.packs, mix.packs, @packs)
    }
  }

  var liked = @packs
  liked[Int(kind)] = packs
  fit(@amount, liked, locked + [kind])
}

// The other mix has the same amount, and the same in each locked compartment but the one that
// moved.
pub spec fn Mix.is_kept_by(self, other: Mix, moved: Denomination, locked: [Denomination]) -> Bool {
  other.amount == @amount
    and every kind in locked { kind == moved or other.packs_of(kind) == @packs_of(kind) }
}

// The stop is on the side of `from` that the slider was moved to.
pub spec fn is_toward(stop: Int, from: Int, to: Int) -> Bool {
  if to > from { stop > from } else if to < from { stop < from } else { stop == from }
}

// Moves a compartment's slider, which is at `from`, to the stop nearest `to` where the float adds
// up. It only tries stops in that direction, so an arrow key steps over one that won't do.
pub fn Mix.slide(self, kind: Denomination, from: Packs, to: Packs, locked: [Denomination]) -> Mix? {
  claim never panics except ["deep recursion"]
  claim terminates
  claim if result is some(mix) { @is_kept_by(mix, kind, locked) }

  // A slider never moves the wrong way.
  claim if result is some(mix) { is_toward(mix.packs_of(kind), from, to) }

  // It refuses only if no stop that way would do, and otherwise ends on the nearest that does.
  claim every other: Mix {
    if @is_kept_by(other, kind, locked) and is_toward(other.packs_of(kind), from, to) {
      result is some(mix) and not is_nearer(other.packs_of(kind), mix.packs_of(kind), to)
    }
  }

  // Of the mixes with that stop, it takes the one that disturbs the small money least.
  claim every other: Mix {
    if result is some(mix)
        and @is_kept_by(other, kind, locked)
        and other.packs_of(kind) == mix.packs_of(kind) {
      not is_closer(other.packs, mix.packs, @packs)
    }
  }

  stops = stops_toward(from, to, kind.room)
  for stop in stops {
    if @with_packs(kind, stop, locked) is some(mix) { return mix }
  }

  none
}

// The stops that a slider may end on, nearest first.
fn stops_toward(from: Packs, to: Packs, last: Packs) -> List<Packs> {
  claim every stop in result { is_toward(stop, from, to) }
  claim every stop in 0..last + 1 {
    if is_toward(stop, from, to) { result.has(stop) }
  }

  claim every later in 0..result.size {
    every earlier in 0..later { not is_nearer(result[later], result[earlier], to) }
  }

  var stops = List<Packs>()
  for stop in 0..last + 1 {
    if stop == to or (stop - from) * (to - from) > 0 { stops.push(stop) }
  }

  stops.sorted_by(stop => ((stop - to).abs(), stop))
}
