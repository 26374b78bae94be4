// The form, and the page as a whole.
import test_tabs { css, open_tab, role, wait }
import ./clerk { open_kilobar, our_total }

with test_tabs

test "the first visit shows an example, with its working and its gap" {
  tab = open_tab("/")
  expect tab.texts(css(".working dd")) == ["2,278.642 g", "73.2600", "AED 1,186,055.35"]
  expect tab.texts(css(".totals dd")) == ["AED 1,186,055.35", "AED 1,303,525.00", "AED 117,469.65"]
  expect tab.is_visible("Theirs is higher by")
}

test "a new parcel says what it still needs" {
  tab = open_tab("/")
  tab.click("New parcel")
  expect tab.is_focused("Gross weight")
  expect tab.is_visible("Still needed: gross weight, purity, gold price and their total.")
  tab.type("Purity", "916")
  tab.type("VAT rate", "five")
  expect tab.is_visible("Still needed: gross weight, gold price, VAT rate and their total.")
}

test "every field and choice reaches the total" {
  tab = open_kilobar("400,000")
  expect tab.texts(css(".gap > *")) == ["Theirs is lower by", "AED 69,932.99"]
  tab.type("Premium", "2")
  tab.type("Other charges", "100")
  tab.type("VAT rate", "5")
  expect our_total(tab) == "AED 493,781.36"
  tab.click("How we work it out")
  tab.type("We put the price on", "the gross weight")
  tab.type("We convert with", "ounces to 2 places")
  tab.type("Exchange rate", "4")
  expect tab.texts(css(".working dd")) == ["1,000 g", "32.1500", "AED 540,495.06"]
  tab.type("Weighed in", "kilograms")
  tab.type("Priced in", "AED a gram, paid in AED")
  expect tab.texts(css(".working dd")) == ["1,000 kg", "AED 4,202,100,105.00"]
}

test "a figure that can't be read is pointed out after a pause, and no total is shown" {
  tab = open_kilobar("470,000")
  tab.type("Purity", "22k")
  expect tab.count(role(:alert)) == 0 and tab.count(css(".totals")) == 0
  wait(1s)
  expect tab.is_visible("Enter a fineness such as 916, 0.995 or 99.99%, and not karats.")
  tab.type("Purity", "0.995")
  expect tab.count(css(".totals")) == 1
}

test "the page fits a small phone, and no figure of the bridge is cut off" {
  set_time_limit(120s)
  tab = open_tab("/")
  tab.resize(340, 700)
  for target in ["html", ".bridge", ".listing", ".totals"] {
    expect not tab.overflows_horizontally(css(target))
  }
}

test "nothing that's clicked or typed at random breaks the page" {
  set_time_limit(240s)
  open_tab("/").run_random_steps(60)
}
