// The query, on the page.
import test_tabs { css, open_tab }
import ./clerk { confirmed, explanations, open_kilobar, verdict, volunteer }

with test_tabs

test "the query is copied with the names that were typed" {
  tab = open_kilobar("493,429.64")
  tab.type("Supplier", "Mr Haddad")
  tab.type("Invoice number", "A-12")
  tab.type("Your name", "Mariam")
  tab.click("Copy")
  text = tab.copied() else ""
  expect text.starts_with("Dear Mr Haddad,\n\nThank you for your invoice A-12. ")
  expect text.contains("• Possibly a different VAT rate (5%, where we use 0%): AED +23,496.65\n")
  expect text.ends_with("regards,\nMariam") and tab.is_visible("The query is copied.")
}

test "the query follows the pick and the paperwork" {
  tab = open_kilobar("472,294.47")
  tab.click(css("tr:nth-child(2) .row-link"))
  expect tab.has_text(css(".letter"), "let us know the gold price in your calculation?")
  volunteer(tab, "Gold price", "4,020.1005")
  expect tab.has_text(css(".letter"), "Your paperwork shows how")
  expect not tab.has_text(css(".letter"), "ossib")
}

test "the email has the whole query, whatever characters are in it" {
  tab = open_kilobar("493,429.64")
  tab.type("Supplier", "Gold & Sons #1")
  link = tab.attribute("Email", "href") else ""
  expect link.starts_with(
    "mailto:?subject=A%20question%20about%20your%20invoice&body=Dear%20Gold%20%26%20Sons%20%231"
  )
  expect link.ends_with("kind%20regards%2C")
}

test "the clerk's name is kept for the next parcel, and the supplier's isn't" {
  tab = open_tab("/")
  tab.type("Your name", "Mariam")
  tab.click("New parcel")
  for field in ["Gross weight", "Gold price", "Their total"] { tab.type(field, "10") }
  tab.type("Purity", "999")
  expect tab.value("Your name") == "Mariam" and tab.value("Supplier") == ""
}

test "totals that agree get no query" {
  tab = open_kilobar("470,000")
  expect tab.count(css(".letter")) == 1
  tab.type("Their total", "469,932.99")
  expect tab.count(css(".letter")) == 0
}

test "an assay that looks transposed is put as a different purity, and possibly transposed" {
  tab = open_kilobar("431,771.60")
  tab.type("Purity", "912.4")
  volunteer(tab, "Purity", "914.2")
  expect verdict(tab) == confirmed
  expect tab.texts(css(".bridge .title"))[1] == "A different purity"
  expect tab.texts(css(".bridge .badge, .bridge .guess"))
    == ["On paper", "possibly with its digits transposed"]
  expect tab.texts(css(".bridge .amount")) == ["+850.13", "0.00", "+850.13"]
  expect explanations(tab) == ["A different purity 914.2 fine, possibly with its digits transposed"]
  expect tab.has_text(
    css(".letter"),
    "• A different purity, possibly with its digits transposed (914.2 fine, where we use 912.4): AED +850.13",
  )
}

test "the day before's price is still only possibly that once it's on paper" {
  tab = open_kilobar("468,758.16")
  tab.type("Gold price", "4,012.50")
  tab.type("Price day before", "3,990")
  expect tab.has_text(css(".letter"), "• Possibly the day before's price (")
  volunteer(tab, "Gold price", "3,990.00")
  expect verdict(tab) == confirmed
  expect tab.texts(css(".bridge .title"))[1] == "A different gold price"
  expect tab.texts(css(".bridge .badge, .bridge .guess"))
    == ["On paper", "possibly the day before's"]
  expect tab.has_text(
    css(".letter"),
    "• A different gold price, possibly the day before's (3,990.00 USD/oz, where we use 4,012.50): AED −2,643.38",
  )
}
