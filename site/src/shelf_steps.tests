// Changes to own orders, for the tests of how they're saved.
import ./cabinet { Cabinet, Drawer }
import ./design { Design, Draft }
import ./helpers { buttons }
import ./shelf { Shelf }

// With so few, steps often name the same order, and spools often collide.
pub type Title = a | b
pub type Spool = Int where it is 400 | 500
pub data Name { title: Title, spool_mm: Spool }
pub type Step = add(Name) | delete(Name) | string(Name) | change_spool(Name, Spool)
pub type Steps = List<Step> where it.size <= 12

pub fn design_of(name: Name) -> Design {
  Draft { ..buttons(name.title.name), spool_mm: name.spool_mm }
}

// Takes the step if it's allowed, and returns the order that it was about.
pub fn take_step(edit shelf: Shelf, step: Step) -> Design {
  design = match step {
    :add(name) | :delete(name) | :string(name) | :change_spool(name, _) => design_of(name)
  }

  match step {
    :add(_) => shelf.add(design)
    :delete(_) => shelf.delete(design)
    :string(_) => shelf.save_weaves(design, [[0, 3]], seen: [])
    :change_spool(_, spool_mm) => _ = shelf.change_spool(design, spool_mm) catch _ {}
  }

  design
}

// Saves the step as a tab would that has seen this cabinet.
pub fn save(edit saved: Map<Text, Drawer>, seen: Cabinet, step: Step) {
  var after = seen.shelf()
  design = take_step(edit after, step)
  saved[seen.key_for(design)] = seen.drawer_for(design, after)
}
