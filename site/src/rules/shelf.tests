import json
import ./mix { Preset }

test "names are trimmed, filled in and numbered" {
  var shelf = Shelf()
  for at, name in ["Payday", " Payday ", "", "  ", "Payday"] {
    shelf.add(name, Preset.bank.mix(200 + at))
  }

  expect shelf.remove("Payday 2") is not none
  expect shelf.remove("Payday 2") is none
  expect shelf.mixes.map(saved => saved.name) == ["Payday", "My mix", "My mix 2", "Payday 3"]
}

test "a name that only looks like one that's taken, or looks blank, is treated as one" {
  var shelf = Shelf()
  typed = ["Dia 5", "Dia  5", "Sábado", "Sa\u{301}bado", "sábado", "Sabado", "\u{200b}"]
  for at, name in typed { shelf.add(name, Preset.bank.mix(200 + at)) }
  expect shelf.mixes.map(saved => saved.name)
    == ["Dia 5", "Dia  5 2", "Sábado", "Sa\u{301}bado 2", "sábado", "Sabado", "My mix"]
}

test "a mix that's already saved keeps its one name" {
  var shelf = Shelf()
  for name in ["First", "Second"] { shelf.add(name, Preset.bank.mix(200)) }
  expect shelf.mixes.size == 1 and shelf.name_of(Preset.bank.mix(200)) == "First"
  expect shelf.name_of(Preset.even.mix(200)) is none
}

test "a stored shelf with two mixes of one name isn't loaded" {
  var shelf = Shelf()
  shelf.add("First", Preset.bank.mix(200))
  shelf.add("Second", Preset.even.mix(200))
  expect json.try_decode<Shelf>(json.encode(shelf)) == shelf
  expect json.try_decode<Shelf>(json.encode(shelf).replace("Second", "First")) is none
}
