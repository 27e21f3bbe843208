import ./drawer { Drawers, shelf_of }
import ./helpers { buttons, old_text_of, orders_on }
import ./shelf { Shelf }
import ./shelf_steps { Steps, save, take_step }

test "an old logbook is read and written as it always was" {
  saved = `{"entries":{"curtain":{"weaves":[[0,2,4]],"best_mm":400}},"last_opened":"loom"}`
  logbook = json.decode<OldLogbook>(saved)
  expect logbook.entries["curtain"] == Entry { weaves: [[0, 2, 4]], record_mm: 400 }
  expect json.encode(logbook) == saved
}

test "an old shelf isn't read if a best weave leaks or an order breaks a limit" {
  var shelf = Shelf()
  shelf.receive(buttons(), [[0, 3, 7, 4]])
  saved = old_text_of(shelf)
  expect shelf_of(json.decode<OldShelf>(saved).drawers()) == shelf
  expect json.try_decode<OldShelf>(saved.replace("[0,3,7,4]", "[0,3,7]")) is none
  expect json.try_decode<OldShelf>(saved.replace(`"mm":12`, `"mm":19`)) is none
}

test "drawers over an old shelf hold what one shelf would, in the same order" (
  old_steps: Steps,
  steps: Steps,
) {
  set_time_limit(120s)
  var model = Shelf(), saved = Drawers()
  for step in old_steps { _ = take_step(edit model, step) }
  old_drawers = json.decode<OldShelf>(old_text_of(model)).drawers()
  for step in steps {
    _ = take_step(edit model, step)
    save(edit saved, overlaid(old_drawers, saved), step)
    expect orders_on(shelf_of(overlaid(old_drawers, saved))) == orders_on(model)
  }
}
