import ./job { Job }
import ./sieve { Sieve, judge_stack }

test "every order can be filled by its best weave, with wire to spare" {
  order = orders[each(0..orders.size)]
  job = Job.restore(order, order.best_weaves)
  expect job.weaves() == order.best_weaves and job.left_mm() > 0
  sieves = job.strands.map(strand => Sieve(strand.wires()))
  expect judge_stack(sieves, order.lots).all(finding => finding == :sound)
}

test "every order lists its beads from the largest to the smallest" {
  lots = orders[each(0..orders.size)].lots
  for i in 1..lots.size { expect lots[i].width < lots[i - 1].width }
}

expect Set.of(orders.map(order => order.id)).size == orders.size
