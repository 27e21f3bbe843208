import ./design { Draft }
import ./helpers { buttons, full_shelf }
import ./shelf { Rejection }

// With so few, steps often name the same order, and spools often collide.
type Title = a | b
type Spool = Int where it is 400 | 500
data Name { title: Title, spool_mm: Spool }
type Step = add(Name) | delete(Name) | string(Name) | change_spool(Name, Spool)
type Steps = List<Step> where it.size <= 12

fn design_of(name: Name) -> Design {
  Draft { ..buttons(name.title.name), spool_mm: name.spool_mm }
}

// Takes the step if it's allowed, and returns the order that it was about.
fn take_step(edit shelf: Shelf, step: Step) -> Design {
  design = match step {
    :add(name) | :delete(name) | :string(name) | :change_spool(name, _) => design_of(name)
  }

  match step {
    :add(_) => shelf.add(design)
    :delete(_) => shelf.delete(design)
    :string(_) => shelf.save_weaves(design, [[0, 3]], seen: [])
    :change_spool(_, spool_mm) => _ = shelf.change_spool(design, spool_mm) catch _ {}
  }

  design
}

// Saves the step as a tab would that has seen this cabinet.
fn save(edit saved: Map<Text, Drawer>, seen: Cabinet, step: Step) {
  var after = seen.shelf()
  design = take_step(edit after, step)
  saved[seen.key_for(design)] = seen.drawer_for(design, after)
}

test "drawers hold what one shelf would, in the same order" (old_steps: Steps, steps: Steps) {
  set_time_limit(120s)
  var old_shelf = Shelf()
  for step in old_steps { _ = take_step(edit old_shelf, step) }
  var model = copy old_shelf, saved = Map<Text, Drawer>()
  for step in steps {
    _ = take_step(edit model, step)
    save(edit saved, Cabinet(old_shelf, saved), step)
    expect Cabinet(old_shelf, saved).shelf().own_orders() == model.own_orders()
  }
}

test "tabs that take the twentieth place together both keep it, and no more can be added" {
  var old_shelf = full_shelf(), saved = Map<Text, Drawer>()
  old_shelf.delete(buttons("20"))
  seen = Cabinet(old_shelf, saved)
  for title in each([Title.a, :b], [Title.b, :a]) {
    save(edit saved, seen, :add(Name { title, spool_mm: 400 }))
  }

  var shelf = Cabinet(old_shelf, saved).shelf()
  expect shelf.designs()[18..].map(design => design.title) == ["19", "a", "b"]
  expect shelf.add(buttons()) fails Rejection.shelf_is_full(21)
}

test "if two orders become the same at once, the newer waits until the older has changed" {
  (short, long) = (Name { title: :a, spool_mm: 400 }, Name { title: :a, spool_mm: 500 })
  var old_shelf = Shelf(), saved = Map<Text, Drawer>()
  for step in [Step.add(short), :string(short)] { _ = take_step(edit old_shelf, step) }
  seen = Cabinet(old_shelf, saved)
  for step in [Step.change_spool(short, 500), :add(long)] { save(edit saved, seen, step) }
  both = Cabinet(old_shelf, saved)
  expect both.shelf().designs() == [design_of(long)]
  expect both.shelf().entry(design_of(long)).weaves == [[0, 3]]

  save(edit saved, both, :change_spool(long, 400))
  expect Cabinet(old_shelf, saved).shelf().designs() == [design_of(short), design_of(long)]
}

test "a drawer isn't read if its best weave leaks or its order breaks a limit" {
  var shelf = Shelf()
  shelf.receive(buttons(), [[0, 3, 7, 4]])
  drawer = Drawer { place: 3, order: shelf.own_orders()[0] }
  saved = json.encode(drawer)
  expect json.try_decode<Drawer>(saved) == drawer
  expect json.try_decode<Drawer>(saved.replace("[0,3,7,4]", "[0,3,7]")) is none
  expect json.try_decode<Drawer>(saved.replace(`"mm":12`, `"mm":19`)) is none
}
