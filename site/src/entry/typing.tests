test "a purity is read in any of the ways that it's written" {
  for text in ["999.9", "0.9999", "99.99%", " 99.99 % "] {
    expect read(:purity, text) == Written { figure: 999.9, places: 1 }
  }

  expect read(:purity, "1").figure == 1000
}

test "karats, and percentages with no sign, are refused and not guessed at" {
  for text in ["22", "22k", "99.5", "1001", "0", "9000000000%", "-9000000000"] {
    expect read(:purity, text) fails Problem { .. }
  }
}

test "only a premium or a charge may be negative" {
  expect Heading.all.filter(line => (read(line, "-2") catch _ { return false }).figure == -2)
    == [:premium, :charges]
}

test "a weight, a price or a total can't be nothing" {
  expect Heading.all.filter(line => (read(line, "0") catch _ { return false }).figure == 0)
    == [:premium, :charges, :vat]
}

test "money isn't rounded behind the clerk's back" {
  expect read(:sum, "100.005") fails Problem { .. }
  expect read(:sum, "100.500").figure == 100.5
  expect read(:vat, "5%").figure == 5
}

test "no figure makes reading panic" (line: Heading, figure: Figure) {
  _ = read(line, "{figure}") catch _ { return }
}
