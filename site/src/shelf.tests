import ./design { Draft }
import ./helpers { buttons, full_shelf, orders_on, stack_of, three_sizes }

// These fill Buttons with 355, 301 and 284 mm, and the last one leaks.
table Weave | notches: List<Int> | mm: Int? {
  long      | [0, 2, 5, 1, 6]    | 355
  middling  | [0, 2, 3, 7, 4]    | 301
  its_twin  | [4, 7, 3, 2, 0]    | 301
  short     | [0, 3, 7, 4]       | 284
  leaky     | [0, 3, 7]          | none
}

fn text_of(shelf: Shelf) -> Text { json.encode(orders_on(shelf)) }
fn read_back(shelf: Shelf) -> Shelf { Shelf.of(json.decode<List<OwnOrder>>(text_of(shelf))) }

type Step = add | delete | receive(Weave) | deliver(Weave) | save(Weave)
type Steps = List<Step> where it.size <= 10

test "an order's wire, record and best weave follow a plain model" (steps: Steps) {
  set_time_limit(120s)
  var shelf = Shelf(), is_kept = false
  var wire: List<List<Int>> = [], filled: List<Weave> = [], offered: List<Weave> = []
  for step in steps {
    match step {
      :add => {
        shelf.add(buttons())
        is_kept = true
      }
      :delete => {
        shelf.delete(buttons())
        is_kept = false
        wire.clear()
        filled.clear()
        offered.clear()
      }
      :receive(:leaky) =>
        expect shelf.receive(buttons(), [Weave.leaky.notches]) fails Rejection.doesnt_fill
      :receive(weave) => {
        shelf.receive(buttons(), [weave.notches])
        is_kept = true
        offered.push(weave)
      }
      :deliver(weave) => {
        shelf.deliver(buttons(), [weave.notches])
        if is_kept and weave != :leaky {
          filled.push(weave)
          offered.push(weave)
        }
      }
      :save(weave) => {
        shelf.save_weaves(buttons(), [weave.notches], seen: wire)
        if is_kept { wire = [weave.notches] }
      }
    }

    best = offered.sorted_by(weave => weave.mm else 0).first()
    expect shelf.has(buttons()) == is_kept and shelf.entry(buttons()).weaves == wire
    expect shelf.entry(buttons()).record_mm == filled.filter_map(weave => weave.mm).min()
    expect shelf.card(buttons()).best_weaves.first() == best?.notches
  }
}

test "a weave fills an order just when the bench would call it sound" (stops: [u8; 5]) {
  set_time_limit(120s)
  job = strung(buttons(), [stops.map(stop => stop % 8)])
  expect fills(buttons(), job.weaves()) == stack_of(job.order, job.weaves()).is_sound()
}

test "a weave that's cut short by a rule is refused, though its start would fill the order" {
  var shelf = Shelf()
  weaves = each(
    [[0, 2, 3, 7, 4, 7].list()].list(),
    [[0, 2, 3, 7, 4, 4]],
    [[0, 2, 3, 7, 4, 8]],
    [[0, 2, 3, 7, 4, -1]],
    [[0, 2, 3, 7, 4, 1, 5]],
    [[0, 2, 3, 7, 4], []],
    [],
  )
  expect shelf.receive(buttons(), weaves) fails Rejection.cant_be_strung
  expect shelf == Shelf()
}

test "both sieves of a stack have to be sound, and neither may be too tight" {
  (top, lower) = ([7, 4, 0, 3].list(), [6, 7, 3, 8, 5, 3, 0, 5, 2, 1].list())
  expect fills(three_sizes(), [top, lower])
  expect not fills(three_sizes(), [top[..3], lower]) and not fills(three_sizes(), [top, lower[..8]])
  expect not fills(helpers.draft_of("Tight", [(1, 36), (1, 35)], [8], 400), [top])
}

test "twenty orders are kept, oldest first, and one of them can still be opened" {
  var shelf = full_shelf()
  expect shelf.add(buttons()) fails Rejection.shelf_is_full(20)
  expect shelf.receive(buttons(), [Weave.short.notches]) fails Rejection.shelf_is_full(20)
  shelf.add(buttons("7"))
  shelf.receive(buttons("3"), [Weave.short.notches])
  shelf.delete(buttons("2"))
  shelf.add(Draft { ..buttons("1"), spool_mm: 401 })
  titles = read_back(shelf).orders().map(order => order.title)
  expect titles.join(" ") == "1 3 4 5 6 7 8 9 10 11 12 13 14 15 16 17 18 19 20 1"
}

test "a spool changes just when it holds the wire and the best weave, and nothing else does" {
  set_time_limit(120s)
  var shelf = full_shelf()
  (design, wire, best) = (buttons("3"), each(Weave.long, :short), each(Weave.middling, :short))
  shelf.deliver(design, [Weave.long.notches])
  shelf.receive(design, [best.notches])
  shelf.save_weaves(design, [wire.notches], seen: [])
  saved = text_of(shelf)
  (wire_mm, best_weave_mm) = (wire.mm else 0, best.mm else 0)
  for spool_mm in [199, 200, 283, 284, 300, 301, 354, 355, 400, 3000, 3001] {
    var trial = copy shelf
    if spool_mm is 199 | 3001 {
      expect trial.change_spool(design, spool_mm) fails SpoolRefusal.out_of_range
    } else if spool_mm >= max(wire_mm, best_weave_mm) {
      changed = trial.change_spool(design, spool_mm)
      expect changed == Draft { ..design, spool_mm } and trial.wire_mm(changed) == wire_mm
      expect text_of(trial) == saved.replace(json.encode(design), json.encode(changed))
      expect read_back(trial) == trial
      continue
    } else if wire == :long {
      expect trial.change_spool(design, spool_mm) fails SpoolRefusal.shorter_than_wire(355)
    } else {
      expect trial.change_spool(design, spool_mm) fails SpoolRefusal.shorter_than_best(mm)
        and mm == best_weave_mm
    }

    expect text_of(trial) == saved
  }
}

test "a change of spool can't merge two orders, or bring back one that's gone" {
  var shelf = Shelf()
  shelf.add(buttons())
  longer = shelf.change_spool(buttons(), 500)
  expect shelf.change_spool(buttons(), 600) fails SpoolRefusal.order_is_gone
  shelf.add(buttons())
  expect shelf.change_spool(buttons(), 500) fails SpoolRefusal.same_as_another
  expect shelf.designs() == [longer, buttons()]
}

test "a stack's spool has to hold the wire on both its hoops" {
  var shelf = Shelf()
  shelf.add(three_sizes())
  shelf.save_weaves(three_sizes(), [[7, 4, 0, 3], [6, 7, 3, 8, 5, 3, 0, 5, 2, 1]], seen: [])
  expect shelf.change_spool(three_sizes(), 970) fails SpoolRefusal.shorter_than_wire(971)
  changed = shelf.change_spool(three_sizes(), 971)
  expect shelf.wire_mm(changed) == 971
}
