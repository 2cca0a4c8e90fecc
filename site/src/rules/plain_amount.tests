// Says what a text in the float's box means, by writing its digits out in each way that README.md
// allows. It shares no code with the real reader, so that one slip can't change both.
import random { Rng }

pub fn spellings(digits: Str) -> List<Text> {
  var numbers: List<Text> = [digits], found = List<Text>()
  if digits.to_int() is some(reais) and reais >= 1_000 {
    numbers.push("{digits[..digits.size - 3]}.{digits[digits.size - 3..]}")
  }

  for sign in ["", "R$", "R$ "] {
    for number in numbers {
      for centavos in ["", ",00"] { found.push("{sign}{number}{centavos}") }
    }
  }

  found
}

pub fn plain_amount(typed: Str) -> Int? {
  var digits = ""
  for char in typed.cut(',').0.chars {
    if char is '0'..='9' { digits.push_char(char) }
  }

  reais = try digits.to_int()
  entry = typed.replace("\u{a0}", " ")
  is_allowed = 1 <= reais <= 2_000 and spellings(digits).has(entry.trim())
  if is_allowed { reais } else { none }
}

// An amount in some spelling. Half the time it has a slip: a key added, left out or replaced.
pub fn draw_entry(edit rng: Rng) -> Text {
  reais = [0, 1, 999, 1_000, 2_000, 2_001, rng.between(1, 999), rng.between(1_000, 2_000)]
  choices = spellings("{reais[rng.below(reais.size)]}")
  var keys = List<Text>()
  for char in choices[rng.below(choices.size)].chars { keys.push("{char}") }

  if rng.below(2) == 0 {
    slips = ["", "0", "5", ".", ",", " ", "\u{a0}", "-", "+", "e", "R", "$"]
    at = rng.below(keys.size + 1)
    if at < keys.size and rng.below(2) == 0 { _ = keys.remove(at) }
    keys.insert(at, slips[rng.below(slips.size)])
  }

  " ".repeat(rng.below(2)) + keys.join("") + " ".repeat(rng.below(2))
}
