// The saved mixes, each under a name of its own.
import json { Json }
import unicode
import ./mix { Mix }
import ./ranking { SavedMix }

pub type Shelf { pub readonly mixes: List<SavedMix> }
  // allow(slow-guard): Mixes are saved by hand, so there are few.
  claim every later in 0..@mixes.size {
    every earlier in 0..later { @mixes[earlier].name != @mixes[later].name }
  }

pub Shelf is Json

pub fn Shelf.new() -> Shelf { Shelf { mixes: [] } }

pub fn Shelf.name_of(self, mix: Mix) -> Text? {
  claim (result is none) == every saved in @mixes { saved.mix != mix }
  claim if result is some(name) {
    any saved in @mixes { saved.name == name and saved.mix == mix }
  }

  @mixes.first_where(saved => saved.mix == mix)?.name
}

// What a reader sees of a name. A page draws a run of spaces as one, and an accent the same however
// it was typed.
fn as_seen(name: Str) -> Text {
  visible = unicode.split_where(name, unicode.is_default_ignorable).join("")
  unicode.nfc(unicode.words(visible).join(" "))
}

// A name that's taken gets a number, so saving never replaces another mix.
pub fn Shelf.add(edit self, wanted_name: Str, mix: Mix) {
  // The same mix isn't saved twice. This isn't a claim on Shelf, since an earlier version could
  // save twins, and a stored shelf that breaks a claim is set aside with all of its mixes.
  spec was_saved = any saved in old @mixes { saved.mix == mix }
  claim if was_saved { identical(self, old self) }
  claim if not was_saved {
    @mixes.size == old @mixes.size + 1 and @mixes.last()?.mix == mix
  }

  claim @mixes[..old @mixes.size] == old @mixes

  // The new name can be told from all the others. It's the one that was wanted, if that would do.
  claim if not was_saved and @mixes.last() is some(added) {
    every saved in old @mixes { as_seen(saved.name) != as_seen(added.name) }
  }

  spec wanted = unicode.trim(wanted_name)
  spec is_free = every saved in old @mixes { as_seen(saved.name) != as_seen(wanted) }
  claim if not was_saved and is_free and not as_seen(wanted).is_empty() {
    @mixes.last()?.name == wanted
  }

  if @name_of(mix) is not none { return }

  trimmed = unicode.trim(wanted_name)
  stem = if as_seen(trimmed).is_empty() { "My mix" } else { trimmed }
  var name: Text = stem, number = 1
  while @mixes.any(saved => as_seen(saved.name) == as_seen(name)) {
    number += 1
    name = "{stem} {number}"
  }

  @mixes.push(SavedMix { name, mix })
}

pub fn Shelf.remove(edit self, name: Str) -> SavedMix? {
  // Just the mix with that name goes, and the rest keep their order.
  claim (result is none) == every saved in old @mixes { saved.name != name }
  claim if result is none { identical(self, old self) }
  claim every at, saved in old @mixes {
    if saved.name == name {
      result == saved and @mixes == (old @mixes)[..at] + (old @mixes)[at + 1..]
    }
  }

  @mixes.remove(try @mixes.find_where(saved => saved.name == name))
}
