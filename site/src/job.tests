import ./helpers { sample_order }

fn strung(spool_mm: Size, weaves: List<List<Int>>) -> Job {
  Job.restore(sample_order(spool_mm), weaves)
}

test "anchoring is free, and each stretch costs its length to the nearest millimeter" {
  expect strung(500, [[0]]).used_mm() == 0
  expect strung(500, [[0, 1]]).used_mm() == 50
  expect strung(500, [[0, 2]]).used_mm() == 87
  expect strung(500, [[0, 3, 1], [4, 5]]).left_mm() == 500 - 100 - 87 - 50
}

test "the hoops share the spool, which can be used to its very end" {
  var job = strung(150, [[0, 3], [0]])
  expect job.tie(1, 2) fails Refusal.not_enough_wire(37)
  job.tie(1, 1)
  expect job.left_mm() == 0 and job.weaves() == [[0, 3], [0, 1]]
}

test "a stretch can't be strung twice in either direction, but a notch can be used again" {
  var job = strung(900, [[0, 2, 4, 0]])
  expect job.tie(0, 2) fails Refusal.already_strung
  expect job.tie(0, 4) fails Refusal.already_strung
  expect job.tie(0, 0) fails Refusal.already_strung
  job.tie(0, 3)
  expect job.weaves() == [[0, 2, 4, 0, 3], []]
}

test "unpicking gives the wire back, and reversing costs nothing" {
  var job = strung(900, [[0, 3, 1]])
  job.restring(0, job.strands[0].reversed())
  expect job.weaves()[0] == [1, 3, 0] and job.used_mm() == 187
  job.restring(0, job.strands[0].unpicked())
  expect job.weaves()[0] == [1, 3] and job.used_mm() == 87
}

test "a saved weave is kept up to the first notch that breaks a rule" {
  expect strung(900, [[0, 3, 6, 1], [-1, 2], [1, 2]]).weaves() == [[0, 3], []]
  expect strung(160, [[0, 3, 1, 2]]).weaves() == [[0, 3], []]
}

type Notch = Int where -1 <= it <= 6

test "whatever was saved, restoring it twice changes nothing" (saved: List<List<Notch>>) {
  job = strung(400, saved.map(weave => weave.map(notch => Int(notch))))
  expect job.left_mm() >= 0 and strung(400, job.weaves()) == job
}

test "a wire can be extended while either of its ends can afford a new stretch" {
  expect strung(0, []).can_extend(0)
  expect strung(150, [[0, 3]]).can_extend(0) and not strung(149, [[0, 3]]).can_extend(0)

  // Both of the loose end's neighbors are taken, but one of the anchor's is free.
  expect strung(324, [[0, 2, 3, 1, 2]]).left_mm() == 50
  expect strung(324, [[0, 2, 3, 1, 2]]).can_extend(0)
}
