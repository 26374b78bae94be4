type Modest = Figure where -1_000_000_000 <= it <= 1_000_000_000

test "a figure is read with the places that it was written to" {
  expect read("31.990") == Written { figure: 31.99, places: 3 }
  expect read(" 1,234.5 ") == Written { figure: 1234.5, places: 1 }
  expect read("-.5") == Written { figure: -0.5, places: 1 }
  expect read("12,34,567") == Written { figure: 1234567, places: 0 }
  expect read("١٬٢٣٤٫٥٠") == Written { figure: 1234.5, places: 2 }
}

test "what might be misread is refused" {
  for text in ["", "-", ".", "1,5", "0,995", "1.234,50", "1,2345", ",123", "1e3", "1 000", "--1"] {
    expect read(text) is none
  }

  expect read("0.0000000001") is none
  expect read("99999999999999999999") is none
}

test "a figure that's shown reads back" (figure: Modest) {
  expect read(show(figure, 2))?.figure == figure
}

test "figures are shown in full, and money to the fil" {
  expect show(1234.5, 2) == "1,234.50"
  expect show(3.6725, 2) == "3.6725"
  expect show(-1000, 0) == "−1,000"
  expect show_money(-0.05) == "−0.05"
  expect [show_change(1200_00), show_change(0), show_change(-3_00)]
    == ["+1,200.00", "0.00", "−3.00"]
}

test "only neighbouring digits that differ are transposed" {
  expect transpositions(1223.5, 2) == [2123.5, 1232.5, 1225.3, 1223.05]
  expect transpositions(1000, 2) == [100]
  expect transpositions(5, 0) == []
}
