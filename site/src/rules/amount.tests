import random
import ./money { price_text, reais_text }
import ./plain_amount { draw_entry, plain_amount, spellings }

expect read_amount("\u{a0}R$\u{a0}1.500,00\u{a0}") == 1_500
expect read_amount("0200") == 200

test "every float is read in each of its spellings, and as the page writes it" {
  for reais in 1..=2_000 {
    for typed in spellings("{reais}") + [reais_text(reais * 100), price_text(reais * 100)] {
      expect read_amount(typed) == reais
    }
  }
}

test "a near miss isn't read" {
  dots = each("0.500", ".500", "1.", "1.5000", "15.00", "1.500.000", "1.-50", "1 500")
  expect read_amount(dots) is none
}

test "only R$ may come before the number, and only ,00 after it" {
  typed = each("+200", "r$ 200", "R$  200", "R$R$200", "R$", "200,", "200,0", "1,000", "2,00,00")
  expect read_amount(typed) is none
}

test "a number that's too large for an Int isn't read" {
  expect read_amount("{Int.max_value()}.000") is none
}

test "an entry means what the plain model says" (seed: u32) {
  var rng = random.new(seed)
  for _ in 0..20 {
    typed = draw_entry(edit rng)
    expect read_amount(typed).map(amount => Int(amount)) == plain_amount(typed)
  }
}
