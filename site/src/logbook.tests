import ./helpers { sample_order, stack_of }

test "a sound stack sets the record, and a shorter one that leaks can't beat it" {
  order = sample_order()
  var logbook = Logbook()
  logbook.deliver(stack_of(order, [order.best_weaves[0], [0, 3]]))
  expect logbook.entry(order.id).record_mm is none
  logbook.deliver(stack_of(order, order.best_weaves))
  logbook.deliver(stack_of(order, [[0, 3], order.best_weaves[1]]))
  expect logbook.entry(order.id).record_mm == 361 + 548
}
