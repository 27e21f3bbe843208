// A browser tells a tab of another's save a moment late, so two tabs can each save without having
// seen the other's change. Here each works in a browser of its own, and then their writes are put
// together key by key, as one browser would.
import test_tabs { BrowserTab, css }
import ./helpers { buttons, old_text_of }
import ./playing {
  change_spool, choose_order, choose_own, delete_order, fill, link_to, own_titles, string_through,
  write_order,
}
import ./seeds { Write, writes_of, open_after }
import ./shelf { Shelf }

with test_tabs

// Each tab has one of the ten, an own order that's saved already, and a title for new ones.
table Side | number: Int | weave: List<Int> | title: Str | new_title: Str {
  left     | 1           | [1, 3, 5, 1, 4]  | "Buttons"  | "Studs"
  right    | 2           | [4, 7, 3, 8]     | "Toggles"  | "Pearls"
}

// Everything that a player can do to what's saved.
type Errand =
  | open_one_of_the_ten
  | fill_one_of_the_ten
  | write_new
  | receive_new
  | string
  | fill
  | receive_better
  | change_spool
  | delete

test "tabs that work on different orders at the same moment keep all of it" {
  set_time_limit(120s)
  others = each(Errand.all.filter(other => other != :delete), [Errand.delete].list())
  expect_both_kept(writes_of(first_shelf()), [each(Errand.all)], others)
}

test "they keep it too if the earlier version saved both orders under one key" {
  set_time_limit(120s)
  errands = each([Errand.string, :fill, :receive_better, :change_spool].list(), [:delete])
  expect_both_kept([("shelf", old_text_of(first_shelf()))], errands, errands)
}

fn first_shelf() -> Shelf {
  var shelf = Shelf()
  for side in Side.all { shelf.add(buttons(side.title)) }
  shelf
}

fn expect_both_kept(start: [Write], left_errands: [Errand], right_errands: [Errand]) {
  (left_writes, left_work) = work_alone(start, :left, left_errands)
  (right_writes, right_work) = work_alone(start, :right, right_errands)
  for turn, writes in [left_writes + right_writes, right_writes + left_writes] {
    tab = open_after(start + writes, browser: "both {turn}")
    expect work_of(tab, :left) == left_work and work_of(tab, :right) == right_work
  }
}

// Returns what these errands wrote, and the work that they left.
fn work_alone(start: [Write], side: Side, errands: [Errand]) -> (List<Write>, List<Text>) {
  tab = open_after(start, browser: side.name)
  for errand in errands { run(tab, side, errand) }
  var writes = List<Write>()
  for key in Set.of(tab.stored_keys(:local) + start.map(write => write.0)) {
    write = (copy key, tab.stored(:local, key))
    if not start.has(write) { writes.push(write) }
  }

  (writes, work_of(tab, side))
}

fn run(tab: BrowserTab, side: Side, errand: Errand) {
  if errand is :string | :fill | :change_spool | :delete { choose_own(tab, Int(side) + 1) }
  match errand {
    :open_one_of_the_ten => choose_order(tab, side.number)
    :fill_one_of_the_ten => {
      choose_order(tab, side.number)
      expect fill(tab, side.weave).starts_with("Order filled")
    }
    :write_new => write_order(tab, buttons("{side.new_title} by hand"))
    :receive_new => tab.visit(link_to(buttons(side.new_title), [1, 4, 8, 5]))
    :string => string_through(tab, [2, 5])
    :fill => expect fill(tab, [1, 3, 4, 8, 5]).starts_with("Order filled")
    :receive_better => tab.visit(link_to(buttons(side.title), [1, 4, 8, 5]))
    :change_spool => change_spool(tab, 500)
    :delete => delete_order(tab)
  }
}

// The spool, the wire, the record and the best weave of each of this side's orders, as listed.
fn work_of(tab: BrowserTab, side: Side) -> List<Text> {
  choose_order(tab, side.number)
  var work: List<Text> = [in_hand(tab)]
  for index, title in own_titles(tab) {
    if title != side.title and not title.starts_with(side.new_title) { continue }
    choose_own(tab, index + 1)
    work.push(in_hand(tab))
  }

  work
}

fn in_hand(tab: BrowserTab) -> Text {
  tab.texts(css(".ticket h2, .stamp, .spool .left, .targets li, .notch.used")).join("; ")
}
