import ./helpers { sample_order, wires_through }

// The top hoop is halved from left to right, and the one below it is quartered. The first two beads
// are 40 mm wide, the next three are 26 mm, and the other seven are 10 mm.
fn sample_batch() -> Batch {
  Batch(sample_order().lots, [
    Sieve(wires_through([90, 270])),
    Sieve(wires_through([90, 270, 0, 180])),
  ])
}

test "a bead drops only where its whole circle fits" {
  var batch = sample_batch()
  expect not batch.try_to_drop(0, Point { x: 0, y: 1999 })
  expect not batch.try_to_drop(0, Point { x: 0, y: 3001 })
  expect batch.tally(0) == [2, 0, 0] and batch.escaped(0) == 0
  expect batch.try_to_drop(0, Point { x: 0, y: 2000 })
  expect batch.tally(0) == [1, 1, 0] and batch.escaped(0) == 1
}

test "a bead meets each sieve in turn, and stops in the dish" {
  var batch = sample_batch()
  expect batch.try_to_drop(5, Point { x: 0, y: 2000 })
  expect not batch.try_to_drop(5, Point { x: 0, y: 2000 })
  expect batch.try_to_drop(5, Point { x: 2000, y: 2000 })
  expect not batch.try_to_drop(5, Point { x: 2000, y: 2000 })
  expect [batch.tally(0), batch.tally(1), batch.tally(2)] == [[2, 0, 0], [3, 0, 0], [6, 0, 1]]
  expect batch.escaped(0) == 0 and batch.escaped(1) == 0
}
