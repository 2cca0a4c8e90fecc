// What the page tests share.
import test_tabs { BrowserTab, css, open_tab }
import ./rules/customers { Day }

pub fn text(tab: BrowserTab, selector: Str) -> Text { tab.texts(css(selector)).join(" | ") }

// The reais in each compartment: the five notes and then the five coins, each from the smallest.
pub fn worths(tab: BrowserTab) -> List<Int> {
  tab.texts(css(".worth")).map(worth => reais_in(worth))
}

fn reais_in(shown: Str) -> Int {
  shown.replace("R$ ", "").replace(".", "").to_int() else panic("a worth isn't in whole reais")
}

pub const from_the_bank: List<Int> = [16, 15, 40, 40, 50, 2, 2, 5, 10, 20]

pub fn set_amount(tab: BrowserTab, reais: Str) {
  tab.type("Float in reais", reais)
  tab.press("enter")
}

pub fn lock(tab: BrowserTab, labels: [Str]) {
  for label in labels { tab.click("Lock {label}") }
}

pub fn save(tab: BrowserTab, name: Str) {
  tab.type("Name for this mix", name)
  tab.press("enter")
}

pub fn show_day(tab: BrowserTab, day: Day) {
  tab.click(css("[role=tab]:nth-child({Int(day) + 1})"))
}

pub fn open_friday() -> BrowserTab {
  tab = open_tab("/")
  show_day(tab, :friday)
  tab
}
