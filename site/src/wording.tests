test "a choice of numbers has commas, and then an or" {
  expect one_of([]) == "" and one_of([18]) == "18" and one_of([18, 20]) == "18 or 20"
  expect one_of(notch_counts) == "6, 8, 9, 10 or 12"
}
