// The one wire that's strung on a hoop.
import ./geometry { Wire }
import ./hoop { Hoop, length_mm }

pub type Refusal = no_such_notch | already_strung | not_enough_wire(missing_mm: Int)

// The wire is kept as the notches that it visits, so it can't have a break in it.
pub type Strand { pub readonly hoop: Hoop, pub readonly notches: List<Int> = [] }
  claim every notch in @notches { @hoop.has(notch) }

pub fn Strand.new(take hoop: Hoop) -> Strand { Strand { hoop } }

// The notch that the next stretch starts from.
pub fn Strand.loose_end(self) -> Int? { @notches.last() }

// The notch that the last stretch came from.
pub fn Strand.previous_notch(self) -> Int? {
  if @notches.size < 2 { none } else { @notches[@notches.size - 2] }
}

pub fn Strand.wires(self) -> List<Wire> {
  claim result.size == max(@notches.size - 1, 0)
  claim every i, wire in result { wire == @hoop.wire(@notches[i], @notches[i + 1]) }

  List.filled_by(max(@notches.size - 1, 0), i => @hoop.wire(@notches[i], @notches[i + 1]))
}

pub fn Strand.used_mm(self) -> Int { @wires().sum(wire => length_mm(wire)) }

pub fn Strand.joins(self, a: Int, b: Int) -> Bool {
  for i in 1..@notches.size {
    stretch = (@notches[i - 1], @notches[i])
    if stretch == (a, b) or stretch == (b, a) { return true }
  }

  false
}

// The first notch anchors the wire, and each one after that adds a stretch.
pub fn Strand.tied_to(self, notch: Int) -> Strand {
  claim if succeeds {
    result.notches == @notches + [notch] and result.hoop == @hoop
  }

  if not @hoop.has(notch) { fail Refusal.no_such_notch }
  if @loose_end() is some(end) and (end == notch or @joins(end, notch)) {
    fail Refusal.already_strung
  }

  Strand { hoop: @hoop, notches: @notches + [notch] }
}

pub fn Strand.unpicked(self) -> Strand {
  Strand { hoop: @hoop, notches: @notches[..max(@notches.size - 1, 0)] }
}

// The same wire, with its other end loose.
pub fn Strand.reversed(self) -> Strand { Strand { hoop: @hoop, notches: @notches.reversed() } }
