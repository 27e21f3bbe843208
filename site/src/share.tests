import test_tabs { css, open_tab }
import ./helpers { buttons, three_sizes }
import ./playing {
  chalk, fill, own_stars, own_titles, pick_up, shake_out, share, status, string_through, tally_rows,
  targets, title_in_hand, wire_count, write_order,
}

with test_tabs

test "an order goes to a friend, and comes back with a shorter weave" {
  set_time_limit(120s)
  author = open_tab("/")
  write_order(author, buttons("Büttons #1 & 100% 🧵"))
  _ = fill(author, [1, 3, 4, 8, 5])

  // It's the best weave that's shared, and not the wire on the hoop.
  author.click("Clear")
  string_through(author, [2, 5])
  friend = open_tab(share(author), browser: "friend's")
  expect title_in_hand(friend) == "Büttons #1 & 100% 🧵" and wire_count(friend) == 0
  expect targets(friend) == "50 mm left, 99 mm left" and not friend.is_disabled("Share")
  _ = fill(friend, [1, 4, 8, 5])

  author.visit(share(friend))
  expect own_titles(author).size == 1 and wire_count(author) == 1 and own_stars(author) == 2
  expect author.is_visible("Filled with 301 mm") and targets(author) == "58 mm left, 116 mm left"
}

test "the link to a stack gives a hint for each sieve" {
  set_time_limit(120s)
  author = open_tab("/")
  write_order(author, three_sizes())
  string_through(author, [8, 5, 1, 4])
  pick_up(author, 1)
  string_through(author, [7, 8, 4, 9, 6, 4, 1, 6, 3, 2])
  shake_out(author)
  expect status(author) == "Order filled with 971 mm of wire."
  expect tally_rows(author) == ["2 0 0 2", "0 4 0 4", "0 0 12 12"]

  friend = open_tab(share(author), browser: "friend's")
  for level, start in ["8 → 5", "7 → 8"] {
    pick_up(friend, level)
    friend.click("Hint")
    expect chalk(friend) == "The best weave starts {start}…"
  }
}
