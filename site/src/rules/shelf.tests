import ./mix { Preset }

test "names are trimmed, filled in and numbered" {
  var shelf = Shelf()
  for name in ["Payday", " Payday ", "", "  ", "Payday"] { shelf.add(name, Preset.bank.mix(200)) }
  expect shelf.remove("Payday 2") is not none
  expect shelf.remove("Payday 2") is none
  expect shelf.mixes.map(saved => saved.name) == ["Payday", "My mix", "My mix 2", "Payday 3"]
}
