// Parcels of several lots, on the page.
import test_tabs { BrowserTab, css, open_tab, role }
import ./clerk { open_kilobar, steps, volunteer }

with test_tabs

// Enters lots in grams, at 4,000 dollars an ounce.
fn open_lots(lots: [(Str, Str)], their_total: Str) -> BrowserTab {
  tab = open_tab("/")
  tab.click("New parcel")
  for _ in 1..lots.size { tab.click("Add a lot") }
  for at, (weight, purity) in lots {
    tab.type("Gross weight of lot {at + 1}", weight)
    tab.type("Purity of lot {at + 1}", purity)
  }

  tab.type("Gold price", "4,000")
  tab.type("Their total", their_total)
  tab
}

// We make these AED 1,030,286.83.
fn open_three(their_total: Str) -> BrowserTab {
  open_lots([("1,250.43", "916"), ("830.21", "875"), ("412.83", "750")], their_total)
}

fn choose(tab: BrowserTab, line: Str) {
  tab.click("Give another line")
  tab.click(role(:menuitem, line))
}

fn answers(tab: BrowserTab) -> List<Text> { tab.texts(css(".answers .line, .answers b")) }

test "each lot's pure weight is shown, and they add up to the weight priced" {
  tab = open_three("")
  expect tab.texts(css(".pure")) == ["1,145.39388 g pure", "726.43375 g pure", "309.6225 g pure"]
  expect tab.texts(css(".working dd")) == ["2,181.45013 g", "70.1353", "AED 1,030,286.83"]
  tab.click("How we work it out")
  tab.type("We put the price on", "the pure weight after rounding")
  expect tab.texts(css(".pure")) == ["1,145.39 g pure", "726.43 g pure", "309.62 g pure"]
  expect tab.texts(css(".working dd")) == ["2,181.44 g", "70.1349", "AED 1,030,282.04"]
}

test "there are one to five lots, and the totals wait until each is filled in" {
  tab = open_kilobar("470,000")
  expect not tab.is_visible("Remove lot 1") and not tab.screen().lower_ascii().contains("lot 1")
  tab.click("Add a lot")
  expect tab.is_visible("Remove lot 1") and tab.is_focused("Gross weight of lot 2")
  expect tab.is_visible("Still needed: gross weight of lot 2 and purity of lot 2.")
  expect tab.count(css(".totals, .working")) == 0
  for _ in 0..3 { tab.click("Add a lot") }
  expect tab.count(css(".lot")) == 5 and tab.is_disabled("Add a lot")
  for number in reverse 2..=5 { tab.click("Remove lot {number}") }
  expect tab.value("Gross weight") == "1,000" and tab.count(css(".totals")) == 1
  choose(tab, "Gross weight")
  expect not tab.is_visible("They don't list this lot")
}

test "removing a lot removes its answers and no others, and they outlast a reload and a clear" {
  tab = open_three("1,027,542.10")
  volunteer(tab, "Purity of lot 2", "868")
  volunteer(tab, "Purity of lot 1", "916")
  volunteer(tab, "Gold price", "4,000.00")
  tab.click("Remove lot 1")
  for turn in 0..3 {
    if turn == 1 { tab.reload() }
    if turn == 2 {
      tab.click("New parcel")
      expect tab.count(css(".lot")) == 0
      tab.click("Undo")
    }

    expect tab.texts(css(".total dd")) == ["AED 489,323.63"]
    expect [1, 2].map(number => tab.value("Gross weight of lot {number}")) == ["830.21", "412.83"]
    expect answers(tab) == ["Purity of lot 1", "868.0 fine", "Gold price", "4,000.00 USD/oz"]
  }
}

test "a half-typed answer doesn't pass to the lot that takes its number" {
  tab = open_three("1,027,542.10")
  choose(tab, "Purity of lot 2")
  tab.type("Their figure for this line", "868")
  tab.click("Remove lot 1")
  expect tab.value("Their figure for this line") == "" and not tab.is_visible("Never mind")
}

test "a double click removes one lot, and not the next as well" {
  tab = open_three("")
  tab.double_click("Remove lot 1")
  expect tab.count(css(".lot")) == 2
}

const saved_before_lots = """
  \{"terms":"ounces_in_dirhams","unit":"gram","basis":"pure","conversion":"exact",
  "typed":[["rate","3.6725"],["weight","1,000"],["purity","995"],["price","4000"],
  ["their_total","471,822.17"]],
  "answers":[\{"line":"weight","text":"1","unit":"kilogram","terms":"ounces_in_dirhams"},
  \{"line":"ounces","unit":"gram","terms":"ounces_in_dirhams"},
  \{"line":"purity","text":"999","unit":"gram","terms":"ounces_in_dirhams"}],
  "supplier":"","reference":"","signer":""}
  """

test "a parcel that was saved before there were lots opens with its answers" {
  tab = open_tab("/")
  tab.store(:local, "parcel", saved_before_lots)
  tab.reload()
  expect answers(tab) == ["Gross weight", "1 kg", "Purity", "999.0 fine", "Ounces", "not there"]
  expect steps(tab)[..3] == ["A different purity", "On paper", "+1,889.18"]
}
