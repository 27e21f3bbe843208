// What a customer asks for: a mixed batch to sort, and the hoops and the wire to do it with.
import ./design { Design }
import ./geometry { Width }
import ./hoop { Hoop }
import ./job { wire_taken_mm }
import ./survey { narrowest_hole }

// `paint` names the gradient that bead_picture makes from the three colors.
pub table Glass | paint: Literal       | light: Literal | body: Literal | dark: Literal {
  amber         | "url(#glass-amber)"  | "#ffe9a8"      | "#f5a524"     | "#96500a"
  cobalt        | "url(#glass-cobalt)" | "#b9d4ff"      | "#3f74f0"     | "#16297e"
  jade          | "url(#glass-jade)"   | "#c9ffe6"      | "#2fc48d"     | "#0a5c43"
  rose          | "url(#glass-rose)"   | "#ffdcec"      | "#f277ae"     | "#93265c"
  violet        | "url(#glass-violet)" | "#e8d6ff"      | "#9d6bf0"     | "#46218f"
  pearl         | "url(#glass-pearl)"  | "#ffffff"      | "#e6e1d8"     | "#8d8794"
  aqua          | "url(#glass-aqua)"   | "#dcfcff"      | "#4fd0e6"     | "#12657e"
}

// Every bead is wide enough for the survey to have found any hole that it fits through.
pub type BeadWidth = Width where it >= narrowest_hole

// The beads of one size.
pub data Lot { glass: Glass, width: BeadWidth, count: Size }

// The lots go from the largest beads to the smallest, and the hoops from the top of the stack down.
// Each hoop has to keep the lot that's at its own position, and the last lot belongs in the dish.
pub data Order {
  key id: Text,
  title: Text,
  note: Text,
  lots: List<Lot>,
  hoops: List<Hoop>,
  spool_mm: Size,
  // The notches of the shortest weave that's known for each hoop. It's empty if none is known.
  best_weaves: List<List<Int>>,
  // What the player wrote, if this is an order of their own.
  design: Design? = none,
}
  where 1 <= hoops.size <= 2
    and lots.size == hoops.size + 1
    and (best_weaves.is_empty() or best_weaves.size == hoops.size)

// An own order has none until it has been filled, here or by whoever sent it.
pub fn Order.has_best_weave(self) -> Bool { not @best_weaves.is_empty() }

// The wire that the best weave takes, which is 0 until there is one.
pub fn Order.best_weave_mm(self) -> Int { wire_taken_mm(self, @best_weaves) }
