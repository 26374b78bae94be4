// The lists of standing and dropped explanations, on the page.
import test_tabs { css, open_tab, role }
import ./clerk { answer, explanations, open_kilobar, show_dropped, volunteer }

with test_tabs

test "a match is listed as a possibility until their paperwork confirms it" {
  tab = open_kilobar("472,294.47")
  expect explanations(tab)
    == ["Gross weight priced as pure", "A price that we haven't seen about 4,020.10 USD/oz"]
  expect tab.texts(css(".listing .badge")) == ["Possibility", "Possibility"]
  volunteer(tab, "Weight priced", "1,000")
  expect tab.texts(css(".listing .badge")) == ["Possibility"]
  volunteer(tab, "Gross weight", "1,000")
  expect tab.texts(css(".listing .badge")) == ["Confirmed"]
}

test "a contradicted explanation is dropped, with the figure that did it, until that's taken back" {
  tab = open_kilobar("472,294.47")
  volunteer(tab, "Weight priced", "995.00")
  expect explanations(tab) == ["A price that we haven't seen about 4,020.10 USD/oz"]
  tab.click("Dropped (1)")
  expect tab.texts(css(".listing td")) == ["Gross weight priced as pure", "Weight priced 995.00 g"]
  tab.click("Take back the weight priced")
  expect tab.texts(role(:tab)) == ["Standing (2)", "Dropped (0)"]
}

test "a long list is in pages, and goes back to the first after an answer" {
  tab = open_tab("/")
  expect tab.count(css(".mix-ups")) == 5
  tab.click("Next page")
  expect tab.count(css(".mix-ups")) == 4
  answer(tab, "2,478.60")
  expect tab.texts(role(:tab)) == ["Standing (1)", "Dropped (8)"]
  expect tab.count(css(".mix-ups")) == 1
}

test "a dropped explanation's step is named for what differs once its figure is on paper" {
  tab = open_kilobar("431,771.60")
  tab.type("Purity", "912.4")
  volunteer(tab, "VAT rate", "5")
  show_dropped(tab)
  expect explanations(tab)[0] == "Digits transposed in the purity 914.2 fine"
  volunteer(tab, "Purity", "914.2")
  expect explanations(tab).has("A different purity 914.2 fine, possibly with its digits transposed")
}
