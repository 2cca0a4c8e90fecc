// Makes up a day's cash purchases. They depend only on the week's number and the day, and never on
// the drawer, so every mix meets the same customers.
import random { Rng }
import ./money { Cash, Denomination, usual_pieces }

// Times are in minutes since midnight.
pub const opening = 7 * 60
pub const closing = 21 * 60

pub type WeekNumber = Int where 1 <= it <= 52

// `big_notes` is the chance that a customer pays straight from the cash machine.
pub table Day | label: Str  | mood: Str                                 | customers: Int | big_notes: F64 {
  monday      | "Monday"    | "A quiet start to the week"               | 60             | 0.30
  tuesday     | "Tuesday"   | "Snack bars restock from their own tills" | 70             | 0.20
  wednesday   | "Wednesday" | "Fruit and vegetable day"                 | 80             | 0.30
  thursday    | "Thursday"  | "Wallets are thin before payday"          | 65             | 0.25
  friday      | "Friday"    | "Payday, and big notes all round"         | 100            | 0.55
  saturday    | "Saturday"  | "The month's big shop"                    | 120            | 0.40
  sunday      | "Sunday"    | "Last-minute barbecues"                   | 50             | 0.35
}

pub fn Day.short_label(self) -> Text { @label.first_bytes(3) }

// Prices are rounded to 5 centavos, since the 1-centavo coin is no longer made.
pub data Purchase { minute: Int, price: Size, paid: Cash }
  where price % 5 == 0 and price <= paid.total()

pub fn Purchase.owed(self) -> Size { @paid.total() - @price }

// How busy each hour is, from opening to closing.
const crowds = [2.0, 4.0, 6.0, 7.0, 6.0, 4.0, 3.0, 3.0, 4.0, 5.0, 7.0, 7.0, 5.0, 3.0]

pub fn purchases(week: Int, day: Day) -> List<Purchase> {
  var rng = random.stream(week, Int(day)), made = List<Purchase>()
  for minute in arrivals(edit rng, day.customers) {
    price = basket_price(edit rng)
    made.push(Purchase { minute, price, paid: payment(edit rng, price, day) })
  }

  made
}

// Each day's purchases, from Monday on.
pub fn week_of_purchases(week: Int) -> List<List<Purchase>> {
  claim result.size == 7

  Day.all.map(day => purchases(week, day))
}

// Each customer gets a minute of their own, after the till has opened.
fn arrivals(edit rng: Rng, count: Int) -> List<Int> {
  var minutes = List<Int>()
  while minutes.size < count {
    hour = rng.weighted(crowds) else panic("every hour has a crowd")
    minute = opening + hour * 60 + rng.between(1, 59)
    if not minutes.has(minute) { minutes.push(minute) }
  }

  minutes.sorted()
}

// Most baskets are small, and a few are a shopkeeper's trolley.
fn basket_price(edit rng: Rng) -> Size {
  claim result % 5 == 0

  most_reais = if rng.chance(0.2) { 450 } else { 120 }
  5 * rng.between(80, most_reais * 20)
}

fn payment(edit rng: Rng, price: Size, day: Day) -> Cash {
  proved require price % 5 == 0
  claim result.total() >= price

  if rng.chance(0.08) { return usual_pieces(price, largest: :note_50) }

  // Some hand over the centavos too, as the sign by every till asks: "facilite o troco".
  centavos = if rng.chance(0.2) { price % 100 } else { 0 }
  habit = pick_habit(edit rng, day)
  rest = (price - centavos) % habit.covers
  largest = if habit is :two_hundreds { habit.note } else { Denomination.note_100 }
  var paid = usual_pieces(price - rest, largest)
  paid.add(habit.note, rest.ceil_div(habit.note.centavos))
  paid
}

// A customer pays the round part of a price in large notes, and what's left, which is less than
// `covers`, in the one note that they have plenty of.
table Habit    | note: Denomination | covers: Int {
  twos         | :note_2            | 1_000
  fives        | :note_5            | 2_000
  tens         | :note_10           | 5_000
  twenties     | :note_20           | 10_000
  fifties      | :note_50           | 20_000
  hundreds     | :note_100          | 10_000
  two_hundreds | :note_200          | 20_000
}

fn pick_habit(edit rng: Rng, day: Day) -> Habit {
  has_big_notes = rng.chance(day.big_notes)
  habit_for(has_big_notes, rng.below(100))
}

table habit_for(has_big_notes: Bool, percentile: Int) -> Habit {
  false | 0..=17  => :twos
  false | 18..=41 => :fives
  false | 42..=71 => :tens
  false | _       => :twenties
  true  | 0..=64  => :fifties
  true  | 65..=96 => :hundreds
  true  | _       => :two_hundreds
}

// Writes a time of day, such as "07:05".
pub fn clock_text(minute: Int) -> Text { "{(minute / 60).zero_pad(2)}:{(minute % 60).zero_pad(2)}" }
