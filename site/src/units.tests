// Weights that are given in another unit than ours, on the page.
import random
import test_tabs { BrowserTab, css }
import ./clerk { answer, choose, open_lots }
import ./rules/books { one_of }
import ./rules/worksheet { Unit }

with test_tabs

fn expect_offered(tab: BrowserTab, unit: Unit) {
  if tab.count(css(".question select")) == 1 { expect tab.value("Their unit") == unit.name }
}

// The model is just the weights that she has typed and not taken back, in order.
test "whatever she answers, the unit offered is that of the last weight she gave, or ours" {
  set_time_limit(240s)
  var rng = random.new(u64(each(0..16))), given = List<(Text, Unit)>()
  ours = one_of(edit rng, Unit.all)
  tab = open_lots([("50", "999"), ("20", "916")], "1")
  tab.type("Weighed in", ours.plural)
  lines: List<Text> = ["Gross weight of lot 1", "Gross weight of lot 2", "Weight priced"]
  for _ in 0..6 {
    line = one_of(edit rng, lines)
    take_back = "Take back the {line.lower_ascii()}"
    if tab.is_visible(take_back) {
      tab.click(take_back)
      given.retain(it => it.0 != line)
    } else {
      choose(tab, line)
      expect_offered(tab, given.last()?.1 else ours)
      unit = one_of(edit rng, Unit.all)
      tab.type("Their unit", unit.plural)
      match rng.below(4) {
        0 => tab.click("It isn't there")
        1 if line != "Weight priced" => tab.click("They don't list this lot")
        else => {
          answer(tab, "10")
          given.push((line, unit))
        }
      }
    }

    expect_offered(tab, given.last()?.1 else ours)
  }
}
