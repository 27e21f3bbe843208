// Finds every hole, and the largest circle that fits through each.
import ./geometry { Circle, Point, Width, Wire, fits, sides }
import ./patch { Patch }

// A chink that won't take a circle 1 mm wide doesn't count as a hole. No bead is nearly that small.
pub const narrowest_hole = 10

// Each hole's largest circle, under the sides of the wires that the hole is on.
pub type Holes = Map<List<Bool>, Circle>

// Each circle really fits, and it's in the hole that it's listed under.
pub spec fn are_genuine(holes: Holes, wires: [Wire]) -> Bool {
  every hole, circle in holes { fits(wires, circle) and sides(wires, circle.center) == hole }
}

// The circle's hole is listed, with a circle that's at least as wide.
pub spec fn accounts_for(holes: Holes, wires: [Wire], circle: Circle) -> Bool {
  holes.get(sides(wires, circle.center)) is some(largest) and largest.width >= circle.width
}

pub fn find_holes(wires: [Wire]) -> Holes {
  claim terminates
  claim never panics except ["deep recursion"]
  claim are_genuine(result, wires)
  claim every circle: Circle {
    if fits(wires, circle) and circle.width >= narrowest_hole {
      accounts_for(result, wires, circle)
    }
  }

  var holes = Holes()
  search(edit holes, wires, patch.whole_hoop)
  holes
}

// Tries the middle of the patch, and goes on to its halves unless nothing there could do better.
fn search(edit holes: Holes, wires: [Wire], patch: Patch) {
  proved require are_genuine(holes, wires)
  decreases patch.span()
  claim are_genuine(holes, wires)
  claim every circle: Circle {
    if accounts_for(old holes, wires, circle) { accounts_for(holes, wires, circle) }
  }

  claim every circle: Circle {
    if patch.has(circle.center) and fits(wires, circle) and circle.width >= narrowest_hole {
      accounts_for(holes, wires, circle)
    }
  }

  if patch.rules_out(wires, narrowest_hole) { return }
  width_to_beat = grow_circle(edit holes, wires, patch.middle())
  if patch.is_in_one_hole(wires) and patch.rules_out(wires, width_to_beat) { return }

  (first, second) = patch.halves()
  search(edit holes, wires, first)
  search(edit holes, wires, second)
}

// Records the largest circle round `center`, if that's the best yet for its hole. Returns the width
// that a circle would now need to be the best.
fn grow_circle(edit holes: Holes, wires: [Wire], center: Point) -> Width {
  proved require are_genuine(holes, wires)
  claim are_genuine(holes, wires)
  claim every circle: Circle {
    if accounts_for(old holes, wires, circle) { accounts_for(holes, wires, circle) }
  }

  claim result == narrowest_hole or holes.get(sides(wires, center))?.width == result - 1
  claim not fits(wires, Circle { center, width: result })

  hole = sides(wires, center)
  var width: Width = if holes.get(hole) is some(best) { best.width + 1 } else { narrowest_hole }
  while fits(wires, Circle { center, width }) {
    holes[hole] = Circle { center, width }
    width += 1
  }

  width
}

// Whether a circle this wide fits anywhere, which is far quicker to find than every hole's largest.
// It runs while a save is being read, and so may not recurse.
pub fn finds_room(wires: [Wire], width: Width) -> Bool {
  claim result == any circle: Circle { circle.width >= width and fits(wires, circle) }

  var unsearched: List<Patch> = [patch.whole_hoop]
  loop {
    invariant every circle: Circle {
      if circle.width >= width and fits(wires, circle) {
        any part in unsearched { part.has(circle.center) }
      }
    }

    next = unsearched.pop() else return false
    if next.rules_out(wires, width) { continue }
    if fits(wires, Circle { center: next.middle(), width }) { return true }
    (first, second) = next.halves()
    unsearched.push(first)
    unsearched.push(second)
  }
}
