import json
import test_tabs { css, open_tab }
import ../helpers { counts, from_the_bank, ranking, save, set_amount, show_day, text, total }
import ../rules/mix { Preset }
import ../rules/shelf { Shelf }

with test_tabs

test "a saved mix takes the rank that it was promised, and keeps it after a reload" {
  tab = open_tab("/")
  tab.click("Coins first")
  expect text(tab, ".outlook") == "With 7 calls and 32 fistfuls, it would rank #1."
  save(tab, "Jingle")
  expect tab.value("Name for this mix") == ""
  tab.reload()
  expect ranking(tab) == [
    "1, Jingle, R$ 200, 0, 7, 32",
    "2, A bit of everything, R$ 200, 0, 13, 68",
    "3, The bank's bag, R$ 200, 3, 19, 24",
  ]
  expect tab.texts(css(".miniature b"))[..10].join(" ") == "8 8 8 5 4 3 0 0 0 0"
}

test "every mix is scored again for another day or week" {
  tab = open_tab("/")
  tab.click("Next week")
  show_day(tab, :friday)
  expect ranking(tab)
    == ["1, A bit of everything, R$ 200, 6, 11, 82", "2, The bank's bag, R$ 200, 5, 13, 21"]
  tab.click("Fri calls")
  expect ranking(tab)[0].starts_with("2, The bank's bag")
}

test "the rank that's promised is for the week that's shown" {
  tab = open_tab("/")
  tab.click("Delete The bank's bag")
  tab.click("Next week")
  expect text(tab, ".outlook") == "With 13 calls and 21 fistfuls, it would rank #2."
}

test "the same mix isn't saved twice" {
  tab = open_tab("/")
  tab.click("Coins first")
  save(tab, "")
  save(tab, "Again")
  expect ranking(tab).size == 3
  expect text(tab, ".outlook") == "The drawer's mix is saved as “My mix”."
}

test "loading a mix brings its amount too, and can be undone" {
  tab = open_tab("/")
  set_amount(tab, "350")
  tab.click("Load The bank's bag")
  expect counts(tab) == from_the_bank and tab.value("Float in reais") == "200"
  expect tab.is_disabled("Load The bank's bag")
  tab.click("Undo")
  expect total(tab) == 350
}

test "loading a mix clears the locks" {
  tab = open_tab("/")
  tab.click("Lock R$ 10")
  tab.click("Load A bit of everything")
  expect not tab.is_disabled("R$ 10 notes")
}

test "a deleted mix can be put back" {
  tab = open_tab("/")
  before = ranking(tab)
  tab.click("Delete A bit of everything")
  expect ranking(tab) == ["1, The bank's bag, R$ 200, 3, 19, 24"]
  tab.click("Put it back")
  expect ranking(tab) == before
}

test "a deleted mix isn't put back if it has been saved again, in this tab or another" {
  tab = open_tab("/")
  tab.click("Delete The bank's bag")
  if each(true, false) { save(tab, "again") } else { save(open_tab("/"), "again") }
  tab.click("Put it back")
  expect ranking(tab)
    == ["1, A bit of everything, R$ 200, 0, 13, 68", "2, again, R$ 200, 3, 19, 24"]
  expect tab.is_visible("That mix is already saved as “again”.")
}

test "a mix that's put back doesn't replace one that has taken its name" {
  tab = open_tab("/")
  tab.click("Delete The bank's bag")
  tab.click("Coins first")
  save(tab, "The bank's bag")
  tab.click("Put it back")
  expect ranking(tab) == [
    "1, The bank's bag, R$ 200, 0, 7, 32",
    "2, A bit of everything, R$ 200, 0, 13, 68",
    "3, The bank's bag 2, R$ 200, 3, 19, 24",
  ]
}

test "a mix that an earlier version saved twice is still there, and the two share a place" {
  tab = open_tab("/")
  bag = `"mix":{"amount":200,"packs":[2,1,1,1,1,8,3,4,2,1,0,0]}`
  tab.store(:local, "mixes", `{"mixes":[{"name":"b",` + bag + `},{"name":"a",` + bag + `}]}`)
  tab.reload()
  expect ranking(tab) == ["1, b, R$ 200, 3, 19, 24", "1, a, R$ 200, 3, 19, 24"]
}

test "a long ranking goes on to a second page, and so do its places" {
  set_time_limit(120s)
  var shelf = Shelf()
  for amount in 1..=26 { shelf.add("Float {amount}", Preset.even.mix(amount * 10)) }
  tab = open_tab("/")
  tab.store(:local, "mixes", json.encode(shelf))
  first_page = ranking(tab)
  tab.click("Next page")
  expect first_page.size == 25 and ranking(tab).size == 1 and ranking(tab)[0].starts_with("26, ")
  listed = first_page + ranking(tab)
  for kept in shelf.mixes {
    expect listed.count(row => row.contains(", {kept.name}, ")) == 1
  }
}

test "the examples stay deleted" {
  tab = open_tab("/")
  tab.click("Delete A bit of everything")
  tab.click("Delete The bank's bag")
  tab.reload()
  expect tab.is_visible("Nothing is saved. Save a mix, and then try to beat it.")
}

test "a smaller float is listed with its own amount, in the last place that it was promised" {
  tab = open_tab("/")
  set_amount(tab, "1")
  expect text(tab, ".outlook").ends_with("it would rank #3.")
  save(tab, "Nearly nothing")
  expect ranking(tab)[1] == "2, The bank's bag, R$ 200, 3, 19, 24"
  expect ranking(tab)[2].starts_with("3, Nearly nothing, R$ 1, ")
}
