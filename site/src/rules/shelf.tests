import ./mix { Preset }

test "names are trimmed, filled in and numbered" {
  var shelf = Shelf()
  for at, name in ["Payday", " Payday ", "", "  ", "Payday"] {
    shelf.add(name, Preset.bank.mix(200 + at))
  }

  expect shelf.remove("Payday 2") is not none
  expect shelf.remove("Payday 2") is none
  expect shelf.mixes.map(saved => saved.name) == ["Payday", "My mix", "My mix 2", "Payday 3"]
}

test "a mix that's already saved keeps its one name" {
  var shelf = Shelf()
  for name in ["First", "Second"] { shelf.add(name, Preset.bank.mix(200)) }
  expect shelf.mixes.size == 1 and shelf.name_of(Preset.bank.mix(200)) == "First"
  expect shelf.name_of(Preset.even.mix(200)) is none
}
