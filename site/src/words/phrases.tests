test "a list reads as a sentence" {
  expect [list([]), list(["a"]), list(["a", "b", "c"])] == ["", "a", "a, b and c"]
}
