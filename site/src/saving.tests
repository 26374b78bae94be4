// Keeping the parcel, clearing it, and opening one that an earlier version of the page saved.
import test_tabs { BrowserTab, css, open_tab }
import ./clerk { answers, names, open_kilobar, steps }

with test_tabs

test "a parcel outlasts a reload, and is the same in another tab" {
  tab = open_kilobar("470,000")
  tab.reload()
  expect tab.value("Gross weight") == "1,000"
  open_tab("/").type("Their total", "469,932.99")
  expect tab.texts(css(".gap > *")) == ["The gap is", "AED 0.00"]
}

test "a parcel that was cleared by mistake comes back, even after a second click" {
  tab = open_kilobar("470,000")
  tab.click("New parcel")
  tab.click("Examples")
  tab.click("Three kilobars")
  expect tab.value("Gross weight") == "3"
  tab.click("Undo")
  expect tab.value("Their total") == "470,000"
}

test "Undo doesn't lose what was typed in the meantime" {
  tab = open_kilobar("470,000")
  tab.click("New parcel")
  tab.type("Their total", "123")
  tab.click("Undo")
  expect tab.value("Their total") == "470,000"
  tab.click("Undo")
  expect tab.value("Their total") == "123"
}

fn open_saved(text: Str) -> BrowserTab {
  tab = open_tab("/")
  tab.store(:local, "parcel", text)
  tab.reload()
  tab
}

const saved_before_lots = """
  \{"terms":"ounces_in_dirhams","unit":"gram","basis":"pure","conversion":"exact",
  "typed":[["rate","3.6725"],["weight","1,000"],["purity","995"],["price","4000"],
  ["their_total","471,822.17"]],
  "answers":[\{"line":"weight","text":"1","unit":"kilogram","terms":"ounces_in_dirhams"},
  \{"line":"ounces","unit":"gram","terms":"ounces_in_dirhams"},
  \{"line":"purity","text":"999","unit":"gram","terms":"ounces_in_dirhams"}],
  "supplier":"","reference":"","signer":""}
  """

test "a parcel that was saved before there were lots opens with its answers" {
  tab = open_saved(saved_before_lots)
  expect answers(tab) == ["Gross weight", "1 kg", "Purity", "999.0 fine", "Ounces", "not there"]
  expect steps(tab)[..3] == ["A different purity", "On paper", "+1,889.18"]
}

const saved_before_the_switch = """
  \{"terms":"ounces_in_dirhams","unit":"gram","basis":"pure","conversion":"exact",
  "typed":[["rate","3.6725"],["weight","1,000"],["purity","995"],["price","4000"],
  ["their_total","471,822.17"]],"later_lots":[],
  "answers":[\{"line":"purity","lot":0,"text":"999","is_unlisted":false,"unit":"gram",
  "terms":"ounces_in_dirhams"}],"supplier":"","reference":"","signer":""}
  """

test "a parcel that was saved before there was a switch opens in dirhams" {
  tab = open_saved(saved_before_the_switch)
  expect tab.texts(css(".segmented [aria-pressed=true]")) == ["AED"]
  expect steps(tab)[..3] == ["A different purity", "On paper", "+1,889.18"]
}

fn saved_with_total(their_total: Str) -> Text {
  """
    \{"typed":[["rate","3.6725"],["weight","2,487.60"],["purity","916"],["price","4,412.35"],
    ["their_total","{their_total}"]],
    "answers":[\{"line":"purity","text":"916","terms":"ounces_in_dirhams"}],
    "supplier":"Creekside Metals","reference":"AN-1"}
    """
}

test "a parcel that was saved before it could be marked as real is told by its total" {
  is_example = each(true, false)
  tab = open_saved(saved_with_total(if is_example { "1,303,525.00" } else { "1,000" }))
  expect answers(tab) == ["Purity", "916.0 fine"] and tab.is_visible(css(".invoice")) == is_example
  tab.type("Their total", "1,200,000")
  expect answers(tab).is_empty() == is_example
  expect names(tab) == [if is_example { "" } else { "Creekside Metals" }, "AN-1", ""]
}

// Her second lot was added and never filled in.
const saved_with_later_lots = """
  \{"terms":"ounces_in_dirhams","unit":"tola","basis":"pure_rounded","conversion":"at_31_1",
  "typed":[["rate","3.6725"],["weight","50"],["purity","999"],["price","4000"],
  ["their_total","90,644.69"]],"later_lots":[[],[["purity","875"],["weight","10"]]],
  "answers":[\{"line":"purity","lot":2,"text":"868","is_unlisted":false,"unit":"gram",
  "terms":"ounces_in_dirhams"}],"is_in_dollars":true,"is_real":true,
  "supplier":"Al Noor","reference":"AN-1","signer":"Mariam"}
  """

test "a saved parcel of several lots opens with all that it had, and saves again" {
  tab = open_saved(saved_with_later_lots)
  expect [1, 2, 3].map(number => tab.value("Gross weight of lot {number}")) == ["50", "", "10"]
  expect [1, 2, 3].map(number => tab.value("Purity of lot {number}")) == ["999", "", "875"]
  tab.click("Remove lot 2")
  for is_reloaded in [false, true] {
    if is_reloaded { tab.reload() }
    expect tab.texts(css(".working dd")) == ["58.7 tola", "22.0150", "AED 323,399.78"]
    expect answers(tab) == ["Purity of lot 2", "868.0 fine"]
    expect names(tab) == ["Al Noor", "AN-1", "Mariam"] and tab.count(css(".invoice")) == 0
    expect tab.texts(css(".segmented [aria-pressed=true]")) == ["USD"]
  }
}

test "a saved example of several lots is still untouched, and needs no Undo" {
  tab = open_saved("""
    \{"typed":[["rate","3.6725"],["weight","1,184.27"],["purity","916"],["price","4,405.60"],
    ["premium","-6.00"],["price_day_before","4,391.80"],["their_total","980,704.79"]],
    "later_lots":[[["weight","642.58"],["purity","875"]],[["weight","309.14"],["purity","750"]],
    [["weight","96.73"],["purity","585"]]],"supplier":"Spice Souk Refiners","reference":"SS-5209"}
    """)
  expect tab.count(css(".lot")) == 4 and tab.count(css(".invoice")) == 1
  tab.click("New parcel")
  expect not tab.is_visible("Undo")
}
