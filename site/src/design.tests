import ./helpers { buttons, draft_of, three_sizes }

fn flaw_of(sizes: [(Int, Int)], hoops: [Int] = [8], spool_mm: Int = 400) -> Flaw? {
  flaw_in(draft_of("Buttons", sizes, hoops, spool_mm))
}

test "a title is trimmed, and then has 1 to 40 characters" {
  titled = Draft { ..buttons(), title: " \u{a0}Buttons\t\u{3000}" }
  expect approve(titled) == buttons()
  expect approve(Draft { ..titled, title: " {"é".repeat(40)} " }).title == "é".repeat(40)
  for title in ["", "   ", "\u{2003}", "e".repeat(41)] {
    expect approve(Draft { ..titled, title }) fails Flaw.title
  }
}

test "each size has 1 to 20 beads of 8 to 40 mm, and is smaller than the last" {
  expect flaw_of([(1, 40), (20, 8)]) is none
  expect flaw_of([(1, 41), (9, 12)]) == :width(0) and flaw_of([(3, 36), (9, 7)]) == :width(1)
  expect flaw_of([(0, 36), (9, 12)]) == :count(0) and flaw_of([(3, 36), (21, 8)]) == :count(1)
  expect flaw_of([(9, 12), (3, 36)]) == :not_smaller(1)
  expect flaw_of([(1, 36), (1, 36)]) == :not_smaller(1)
  expect flaw_of([(1, 36), (1, 12), (1, 14)], hoops: [8, 8]) == :not_smaller(2)
}

test "the batch has to fit the hoop" {
  expect flaw_of([(3, 36), (14, 12)]) is none and flaw_of([(3, 40), (12, 10)]) is none
  expect flaw_of([(3, 36), (15, 12)]) == :too_bulky(6048)
  expect flaw_of([(3, 40), (12, 10), (1, 8)], hoops: [8, 8]) == :too_bulky(6064)
}

test "there's one hoop of a listed kind for each sieve, and a spool of 200 to 3000 mm" {
  sizes = [(3, 36), (9, 12)]
  expect List.filled_by(20, n => Int(n)).filter(n => flaw_of(sizes, hoops: [n]) is none)
    == [6, 8, 9, 10, 12]
  expect flaw_of(sizes, hoops: []) == :shape and flaw_of(sizes, hoops: [8, 8]) == :shape
  expect flaw_of([(3, 36)], hoops: []) == :shape
  expect flaw_of([(1, 36), (1, 30), (1, 12), (1, 8)], hoops: [8, 8, 8]) == :shape
  expect [199, 200, 3000, 3001].map(mm => flaw_of(sizes, spool_mm: mm) is none)
    == [false, true, true, false]
}

test "a size is refused only on a hoop that has to keep or drop it" {
  expect flaw_of([(1, 19), (1, 12)]) == :too_close(0, 19, 8, [18, 20])
  expect flaw_of([(1, 30), (1, 19)]) == :too_close(1, 19, 8, [18, 20])
  expect flaw_of([(1, 30), (1, 19), (1, 9)], hoops: [6, 8]) == :too_close(1, 19, 8, [18, 20])
  expect flaw_of([(1, 30), (1, 22), (1, 19)], hoops: [6, 8]) == :too_close(2, 19, 8, [18, 20])
  expect flaw_of([(1, 30), (1, 22), (1, 19)], hoops: [8, 6]) is none
  expect flaw_of([(1, 19), (1, 12), (1, 9)], hoops: [6, 8]) is none
}

test "the widths that are offered instead suit both of the size's hoops" {
  expect flaw_of([(1, 30), (1, 19), (1, 9)], hoops: [8, 10]) == :too_close(1, 19, 8, [18])
  expect flaw_of([(1, 30), (1, 20), (1, 9)], hoops: [8, 10]) == :too_close(1, 20, 10, [21])
}

test "a number that's far too large is refused before it's multiplied" {
  huge = each(Int.max_value(), Int.min_value())
  expect flaw_of([(huge, 36), (9, 12)]) == :count(0) and flaw_of([(3, huge), (9, 12)]) == :width(0)
}

test "an order has its design's beads, each in a different glass, and its hoops" {
  order = order_of(three_sizes())
  expect order.lots.map(lot => (Int(lot.count), Int(lot.width))) == [(2, 320), (4, 230), (12, 100)]
  expect Set.of(order.lots.map(lot => lot.glass)).size == 3
  expect order.hoops == [Hoop.evenly_notched(8), Hoop.evenly_notched(9)] and order.spool_mm == 1000
}
