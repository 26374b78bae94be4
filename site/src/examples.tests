// Typing a real parcel over an example, on the page.
import test_tabs { BrowserTab, css, open_tab }
import ./clerk { steps, verdict, volunteer }

with test_tabs

fn answers(tab: BrowserTab) -> List<Text> { tab.texts(css(".answers b")) }

fn names(tab: BrowserTab) -> List<Text> {
  ["Supplier", "Invoice number", "Your name"].map(label => tab.value(label))
}

test "an example's answers and names go with its total, and a real parcel's stay" {
  tab = open_tab("/")
  volunteer(tab, "Gross weight", "2,478.60")
  volunteer(tab, "Weight priced", "2,478.60")
  volunteer(tab, "Gold price", "4,458.10")
  tab.type("Your name", "Mariam")
  for (field, text) in [
    ("Gross weight", "1,000"), ("Purity", "995"), ("Gold price", "4,000"), ("Premium", ""),
  ] {
    tab.type(field, text)
  }

  expect answers(tab).size == 3 and names(tab) == ["Creekside Metals", "CM-2041", "Mariam"]
  tab.type("Their total", "471,822.17")
  expect answers(tab).is_empty() and names(tab) == ["", "", "Mariam"]
  expect tab.texts(css(".letter"))[0].starts_with("Dear colleagues, Thank you for your invoice. ")
  expect steps(tab)[..3] == ["A different purity", "Possible", "+1,889.18"]
  expect tab.value("Price day before") == "4,458.10"

  tab.type("Supplier", "Al Noor Bullion")
  volunteer(tab, "Purity", "999")
  tab.type("Their total", "471,822.18")
  for is_reloaded in [false, true] {
    if is_reloaded { tab.reload() }
    expect answers(tab) == ["999.0 fine"] and names(tab) == ["Al Noor Bullion", "", "Mariam"]
    expect verdict(tab) == "Their paperwork confirms the explanation"
    expect steps(tab)[3..] == ["Unexplained remainder", "+0.01"]
  }
}

fn saved_with_total(their_total: Str) -> Text {
  """
    \{"typed":[["rate","3.6725"],["weight","2,487.60"],["purity","916"],["price","4,412.35"],
    ["their_total","{their_total}"]],
    "answers":[\{"line":"purity","text":"916","terms":"ounces_in_dirhams"}],
    "supplier":"Creekside Metals","reference":"AN-1"}
    """
}

test "a parcel that was saved before it could be marked as real is told by its total" {
  is_example = each(true, false)
  tab = open_tab("/")
  tab.store(:local, "parcel", saved_with_total(if is_example { "1,303,525.00" } else { "1,000" }))
  tab.reload()
  expect answers(tab) == ["916.0 fine"] and tab.is_visible(css(".invoice")) == is_example
  tab.type("Their total", "1,200,000")
  expect answers(tab).is_empty() == is_example
  expect names(tab) == [if is_example { "" } else { "Creekside Metals" }, "AN-1", ""]
}
