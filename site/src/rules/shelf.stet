// The saved mixes, each under a name of its own.
import json { Json }
import unicode
import ./mix { Mix }
import ./ranking { SavedMix }

pub type Shelf { pub readonly mixes: List<SavedMix> }
  // allow(slow-guard): Mixes are saved by hand, so there are few.
  claim every later in 0..@mixes.size {
    every earlier in 0..later { @mixes[earlier].name != @mixes[later].name }
  }

pub Shelf is Json

pub fn Shelf.new() -> Shelf { Shelf { mixes: [] } }

// A name that's taken gets a number, so saving never replaces another mix.
pub fn Shelf.add(edit self, wanted_name: Str, mix: Mix) {
  claim @mixes[..old @mixes.size] == old @mixes and @mixes.last()?.mix == mix

  trimmed = unicode.trim(wanted_name)
  stem = if trimmed.is_empty() { "My mix" } else { trimmed }
  var name: Text = stem, number = 1
  while @mixes.any(saved => saved.name == name) {
    number += 1
    name = "{stem} {number}"
  }

  @mixes.push(SavedMix { name, mix })
}

pub fn Shelf.remove(edit self, name: Str) -> SavedMix? {
  @mixes.remove(try @mixes.find_where(saved => saved.name == name))
}
