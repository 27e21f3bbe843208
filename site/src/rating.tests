import ./helpers { sample_order }

test "stars go by the best known weave, the spool and the point halfway between" {
  // The sample's best weaves take 361 and 548 mm.
  order = sample_order(1109)
  expect [800, 909, 910, 1009, 1010, 1109].map(mm => stars_for(order, mm)) == [3, 3, 2, 2, 1, 1]
}
