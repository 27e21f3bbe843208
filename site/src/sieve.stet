// A strung hoop with all its holes measured, and the judgment of a stack of them.
import ./geometry { Circle, Wire, fits, sides }
import ./order { BeadWidth, Lot }
import ./survey { Holes, accounts_for, are_genuine, narrowest_hole }

pub type Sieve { pub readonly wires: List<Wire>, pub readonly holes: Holes }
  claim are_genuine(@holes, @wires)
  claim every circle: Circle {
    if fits(@wires, circle) and circle.width >= narrowest_hole {
      accounts_for(@holes, @wires, circle)
    }
  }

pub fn Sieve.new(wires: [Wire]) -> Sieve {
  claim result.wires == wires

  Sieve { wires, holes: survey.find_holes(wires) }
}

// Whether there's anywhere at all that a bead of this width could get through. This looks only at
// the wires, and not at the list of holes.
pub spec fn has_room(wires: [Wire], width: BeadWidth) -> Bool {
  any circle: Circle { circle.width >= width and fits(wires, circle) }
}

// These circles are one for each hole that a bead of this width could get through, with no hole
// left out and none taken twice. This too looks only at the wires.
pub spec fn are_one_for_each_opening(circles: [Circle], wires: [Wire], width: BeadWidth) -> Bool {
  (every circle in circles { circle.width >= width and fits(wires, circle) })
    and (every i, a in circles {
      every j, b in circles { i == j or sides(wires, a.center) != sides(wires, b.center) }
    })
    and every other: Circle {
      if other.width >= width and fits(wires, other) {
        any circle in circles { sides(wires, circle.center) == sides(wires, other.center) }
      }
    }
}

// The largest circle of each hole that a bead of this width can pass.
pub fn Sieve.openings(self, width: BeadWidth) -> List<Circle> {
  claim are_one_for_each_opening(result, @wires, width)
  claim result.is_empty() == not has_room(@wires, width)

  @holes.values().filter(circle => circle.width >= width)
}

pub type Finding = leaks(hole_count: Size) | too_tight | sound

// A sieve is judged on all its holes. No shake comes into it.
pub fn Sieve.judge(self, kept: BeadWidth, dropped: BeadWidth) -> Finding {
  claim (result is :leaks(_)) == has_room(@wires, kept)
  claim (result is :sound) == (not has_room(@wires, kept) and has_room(@wires, dropped))
  claim if result is :leaks(count) {
    any leaks: List<Circle> {
      leaks.size == count and are_one_for_each_opening(leaks, @wires, kept)
    }
  }

  leaks = @openings(kept)
  if not leaks.is_empty() { return :leaks(leaks.size) }
  if @openings(dropped).is_empty() { :too_tight } else { :sound }
}

// Each sieve has to keep its own lot, and let the next one through.
pub fn judge_stack(sieves: [Sieve], lots: [Lot]) -> List<Finding> {
  require lots.size == sieves.size + 1
  claim result.size == sieves.size
  claim every level, sieve in sieves {
    result[level] == sieve.judge(lots[level].width, lots[level + 1].width)
  }

  claim every level, sieve in sieves {
    (result[level] is :sound)
      == (not has_room(sieve.wires, lots[level].width)
        and has_room(sieve.wires, lots[level + 1].width))
  }

  List.filled_by(
    sieves.size,
    level => sieves[level].judge(lots[level].width, lots[level + 1].width),
  )
}
