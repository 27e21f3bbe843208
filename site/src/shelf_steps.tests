// Changes to own orders, for the tests of how they're saved.
import ./design { Design, Draft }
import ./drawer { Drawer, Drawers, key_for, place_for, shelf_of }
import ./helpers { buttons }
import ./shelf { Shelf }

// With so few, steps often name the same order, and spools often collide.
pub type Title = a | b
pub type Spool = Int where it is 400 | 500
pub data Name { title: Title, spool_mm: Spool }
pub type Step = add(Name) | delete(Name) | string(Name) | change_spool(Name, Spool)
pub type Steps = List<Step> where it.size <= 12

pub fn design_of(name: Name) -> Design {
  Draft { ..buttons(name.title.name), spool_mm: name.spool_mm }
}

// Takes the step if it's allowed, and returns its order's design from before it and after it.
pub fn take_step(edit shelf: Shelf, step: Step) -> (Design, Design) {
  design = match step {
    :add(name) | :delete(name) | :string(name) | :change_spool(name, _) => design_of(name)
  }

  match step {
    :add(_) => shelf.add(design)
    :delete(_) => shelf.delete(design)
    :string(_) => shelf.save_weaves(design, [[0, 3]], seen: [])
    :change_spool(_, spool_mm) => {
      changed = shelf.change_spool(design, spool_mm) catch _ { copy design }
      return (design, changed)
    }
  }

  (design, design)
}

// Saves the step as a tab would that has seen these drawers.
pub fn save(edit saved: Drawers, seen: Drawers, step: Step) {
  var shelf = shelf_of(seen)
  (before, after) = take_step(edit shelf, step)
  key = key_for(seen, before)
  saved[key] = Drawer { place: place_for(seen, key), order: shelf.own_order(after) }
}
