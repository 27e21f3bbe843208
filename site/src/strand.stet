// The one wire that's strung on a hoop.
import ./geometry { Wire }
import ./hoop { Hoop, length_mm }

pub type Refusal = no_such_notch | already_strung | not_enough_wire(missing_mm: Int)

// The wire is kept as the notches that it visits, so it can't have a break in it.
pub type Strand { pub readonly hoop: Hoop, pub readonly notches: List<Int> = [] }
  claim every notch in @notches { @hoop.has(notch) }
  // Every stretch goes somewhere, and none is strung twice in either direction.
  claim every i in 1..@notches.size { @notches[i - 1] != @notches[i] }
  claim every later in 1..@notches.size {
    every i in 1..later {
      not runs_between(@notches, i, @notches[later - 1], @notches[later])
    }
  }

// Whether the stretch that ends at position `i` has these two ends.
spec fn runs_between(notches: [Int], i: Int, a: Int, b: Int) -> Bool {
  require 1 <= i < notches.size

  (notches[i - 1] == a and notches[i] == b) or (notches[i - 1] == b and notches[i] == a)
}

// Whether going on to this notch would go nowhere, or go along a stretch that's already there.
pub spec fn would_repeat(notches: [Int], notch: Int) -> Bool {
  notches.last() is some(end)
    and (end == notch or any i in 1..notches.size { runs_between(notches, i, end, notch) })
}

// What it costs to go on to this notch. Anchoring the wire is free.
pub spec fn Strand.reach_mm(self, notch: Int) -> Int {
  require @hoop.has(notch)

  end = @notches.last() else return 0
  length_mm(@hoop.wire(end, notch))
}

pub fn Strand.new(take hoop: Hoop) -> Strand {
  claim result.hoop == old hoop and result.notches.is_empty()

  Strand { hoop }
}

// The notch that the next stretch starts from.
pub fn Strand.loose_end(self) -> Int? { @notches.last() }

// The notch that the last stretch came from.
pub fn Strand.previous_notch(self) -> Int? {
  if @notches.size < 2 { none } else { @notches[@notches.size - 2] }
}

pub fn Strand.wires(self) -> List<Wire> {
  claim result.size == max(@notches.size - 1, 0)
  claim every i, wire in result { wire == @hoop.wire(@notches[i], @notches[i + 1]) }

  List.filled_by(max(@notches.size - 1, 0), i => @hoop.wire(@notches[i], @notches[i + 1]))
}

pub fn Strand.used_mm(self) -> Int {
  claim never panics
  claim 0 <= result <= 150 * @notches.size

  @wires().sum(wire => length_mm(wire))
}

pub fn Strand.joins(self, a: Int, b: Int) -> Bool {
  claim result == any i in 1..@notches.size { runs_between(@notches, i, a, b) }

  for i in 1..@notches.size {
    stretch = (@notches[i - 1], @notches[i])
    if stretch == (a, b) or stretch == (b, a) { return true }
  }

  false
}

// The first notch anchors the wire, and each one after that adds a stretch.
pub fn Strand.tied_to(self, notch: Int) -> Strand {
  claim succeeds == (@hoop.has(notch) and not would_repeat(@notches, notch))
  claim (fails Refusal.no_such_notch) == not @hoop.has(notch)
  claim (fails Refusal.already_strung) == (@hoop.has(notch) and would_repeat(@notches, notch))
  claim if succeeds {
    result.notches == @notches + [notch] and result.hoop == @hoop
  }

  claim if succeeds { result.used_mm() == @used_mm() + @reach_mm(notch) }

  if not @hoop.has(notch) { fail Refusal.no_such_notch }
  if @loose_end() is some(end) and (end == notch or @joins(end, notch)) {
    fail Refusal.already_strung
  }

  tied = Strand { hoop: @hoop, notches: @notches + [notch] }
  prove if @notches.last() is some(end) { tied.wires() == @wires() + [@hoop.wire(end, notch)] }
  tied
}

pub fn Strand.unpicked(self) -> Strand {
  claim result.hoop == @hoop and result.used_mm() <= @used_mm()
  claim if @notches.last() is some(end) {
    result.notches + [end] == @notches
  } else {
    result == self
  }

  Strand { hoop: @hoop, notches: @notches[..max(@notches.size - 1, 0)] }
}

// The same wire, with its other end loose.
pub fn Strand.reversed(self) -> Strand {
  claim result.hoop == @hoop and result.notches == @notches.reversed()
  claim result.used_mm() == @used_mm()

  turned = Strand { hoop: @hoop, notches: @notches.reversed() }
  prove turned.wires().map(length_mm) == @wires().map(length_mm).reversed()
  prove turned.wires().map(length_mm).sum() == @wires().map(length_mm).sum()
  turned
}

// A strand's start needs no more wire than the whole, and can always go on as the whole does.
pub proof fn a_start_of_a_strand_is_no_longer(start: Strand, whole: Strand) {
  require start.hoop == whole.hoop and start.notches.is_prefix_of(whole.notches)
  claim start.used_mm() <= whole.used_mm()
  claim if whole.notches.get(start.notches.size) is some(next) {
    start.hoop.has(next)
      and not would_repeat(start.notches, next)
      and start.used_mm() + start.reach_mm(next) <= whole.used_mm()
  }

  spec count = start.wires().size
  prove start.wires() == whole.wires()[..count]
}
