import ./helpers { buttons, drawers_of, full_shelf, orders_on }
import ./shelf { Rejection }
import ./shelf_steps { Name, Step, Steps, Title, design_of, save, take_step }

test "drawers hold what one shelf would, in the same order" (steps: Steps) {
  set_time_limit(120s)
  var model = Shelf(), saved = Drawers()
  for step in steps {
    _ = take_step(edit model, step)
    save(edit saved, copy saved, step)
    expect orders_on(shelf_of(saved)) == orders_on(model)
  }
}

test "tabs that take the twentieth place together both keep it, and no more can be added" {
  var saved = drawers_of(full_shelf())
  _ = saved.swap_remove(json.encode(buttons("20")))
  seen = copy saved
  for title in each([Title.a, :b], [Title.b, :a]) {
    save(edit saved, seen, :add(Name { title, spool_mm: 400 }))
  }

  var shelf = shelf_of(saved)
  expect shelf.designs()[18..].map(design => design.title) == ["19", "a", "b"]
  expect shelf.add(buttons()) fails Rejection.shelf_is_full(21)
}

test "if two orders become the same at once, the newer waits until the older has changed" {
  (short, long) = (Name { title: :a, spool_mm: 400 }, Name { title: :a, spool_mm: 500 })
  var saved = Drawers()
  for step in [Step.add(short), :string(short)] { save(edit saved, copy saved, step) }
  seen = copy saved
  for step in [Step.change_spool(short, 500), :add(long)] { save(edit saved, seen, step) }
  expect shelf_of(saved).designs() == [design_of(long)]
  expect shelf_of(saved).entry(design_of(long)).weaves == [[0, 3]]

  save(edit saved, copy saved, :change_spool(long, 400))
  expect shelf_of(saved).designs() == [design_of(short), design_of(long)]
}

test "a drawer isn't read if its best weave leaks or its order breaks a limit" {
  var shelf = Shelf()
  shelf.receive(buttons(), [[0, 3, 7, 4]])
  drawer = Drawer { place: 3, order: orders_on(shelf)[0] }
  saved = json.encode(drawer)
  expect json.try_decode<Drawer>(saved) == drawer
  expect json.try_decode<Drawer>(saved.replace("[0,3,7,4]", "[0,3,7]")) is none
  expect json.try_decode<Drawer>(saved.replace(`"mm":12`, `"mm":19`)) is none
}
