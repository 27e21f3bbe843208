import ./helpers { sample_order, wires_through }

// This has holes of 14.6, 14.6, 41.4 and 50 mm.
fn triangle() -> Sieve { Sieve(wires_through([0, 90, 180, 0])) }

test "every hole that a kept bead fits through counts as a leak, even an exact fit" {
  expect triangle().judge(501, 100) == :sound
  expect triangle().judge(500, 100) == :leaks(1)
  expect triangle().judge(415, 100) == :leaks(1)
  expect triangle().judge(414, 100) == :leaks(2)
  expect triangle().judge(140, 100) == :leaks(4)
}

test "a sieve that holds back the small beads too is no good" {
  expect triangle().judge(600, 500) == :sound
  expect triangle().judge(600, 501) == :too_tight
}

test "each sieve of a stack is judged against its own two sizes" {
  // Their widest holes are 31.6 and 25 mm, and the beads are 40, 26 and 10 mm.
  coarse = Sieve(wires_through([0, 120, 240, 0, 180]))
  fine = Sieve(wires_through([180, 300, 60, 180, 0, 120, 300]))
  lots = sample_order().lots
  expect judge_stack([coarse, fine], lots) == [:sound, :sound]
  expect judge_stack([fine, coarse], lots) is [:too_tight, :leaks(_)]
  expect judge_stack([coarse, Sieve([])], lots) == [:sound, :leaks(1)]
}
