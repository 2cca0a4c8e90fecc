// Reads the float as it's typed, in Brazilian money.
import unicode
import ./mix { Amount }

// Text that's copied from another page often has a no-break space after the sign.
spec fn is_sign(text: [u8]) -> Bool {
  text == "" or text == "R$" or text == "R$ " or text == "R$\u{a0}"
}

// Plain digits, or from a thousand up, digits with a dot before the last three.
spec fn is_number(text: [u8], reais: Int) -> Bool {
  dot = text.size - 4
  text.parse_digits(10) == reais
    or (reais >= 1_000
      and dot >= 0
      and text[dot] == '.'
      and text[..dot].parse_digits(10) == reais / 1_000
      and text[dot + 1..].parse_digits(10) == reais % 1_000)
}

// The number is `text[start..end]`, and all that's round it is allowed.
spec fn spells(text: [u8], start: Int, end: Int, reais: Int) -> Bool {
  0 <= start <= end <= text.size
    and is_sign(text[..start])
    and is_number(text[start..end], reais)
    and (end == text.size or text[end..] == ",00")
}

// Reads "1500", "1.500" or "R$ 1.500,00". Returns none unless it's whole reais, and in range.
pub fn read_amount(typed: Str) -> Amount? {
  spec entry = unicode.trim(typed)
  claim if result is some(amount) {
    any start in 0..=entry.size {
      any end in 0..=entry.size { spells(entry, start, end, amount) }
    }
  }

  claim every amount: Amount {
    every start: Int {
      every end: Int {
        if spells(entry, start, end, amount) { result == amount }
      }
    }
  }

  text = unicode.trim(typed)
  unsigned = text.strip_prefix("R$ ")
    else text.strip_prefix("R$\u{a0}")
    else text.strip_prefix("R$")
    else text
  read_number(unsigned.strip_suffix(",00") else unsigned)
}

fn read_number(text: [u8]) -> Amount? {
  claim every amount: Amount { (result == amount) == is_number(text, amount) }

  dot = text.size - 4
  if dot < 0 or text[dot] != '.' { return Amount.of(try text.parse_digits(10)) }

  thousands = try Amount.of(try text[..dot].parse_digits(10))
  Amount.of(thousands * 1_000 + try text[dot + 1..].parse_digits(10))
}
