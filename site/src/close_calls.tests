// The grid can miss a hole that's only just wider than a bead (see true_circle), and rounding the
// notches can widen or narrow one. These tests go through every such hole that an order allows.
// They measure in floats, from the notches' exact places, and share no geometry with the page.
import ./design { can_judge }
import ./geometry { Circle, fits, sides }
import ./helpers
import ./hoop { Hoop }
import ./job { Job }
import ./order_book { orders }
import ./sieve { Sieve, judge_stack }
import ./strand { Strand }
import ./vector { Vector }

// The survey is proved to miss less than 0.015 mm, and hoop.tests shows that rounding moves each of
// a hole's wires by less than 0.0075 mm.
const doubt_mm = 0.03

// This is far more than the floats' own error.
const slack_mm = 1e-7

// A stretch between two notches, with `facing` square to it and 1 mm long.
data Chord { from: Int, to: Int, facing: Vector, distance_to_middle: F64 }

type Notch = Int where 0 <= it < 9

data Disc { center: Vector, radius: F64 }

fn Chord.distance_to(self, point: Vector) -> F64 { @facing.dot(point) + @distance_to_middle }

fn Chord.gap_to(self, disc: Disc) -> F64 { @distance_to(disc.center).abs() - disc.radius }

fn Chord.flipped(self) -> Chord {
  Chord { ..self, facing: @facing * -1.0, distance_to_middle: -@distance_to_middle }
}

fn chords_of(hoop: Hoop) -> List<Chord> {
  var chords = List<Chord>()
  for from in 0..hoop.angles.size {
    for to in 0..from {
      (a, b) = (hoop.degrees(from), hoop.degrees(to))
      chords.push(Chord {
        from,
        to,
        facing: Vector.toward(((a + b) / 2.0 - 90.0).to_radians()),
        distance_to_middle: -50.0 * ((a - b) / 2.0).to_radians().cos(),
      })
    }
  }

  chords
}

// Every hole has a largest circle that touches the rim and one wire squarely, or the rim and two
// wires, or three wires. So this has one for each hole of each weave whose width is in the range.
fn largest_circles(chords: [Chord], narrowest_mm: F64, widest_mm: F64) -> List<Disc> {
  faces = chords.flat_map(chord => [chord, chord.flipped()])
  var found = List<Disc>()
  for i, a in faces {
    var discs = [against_rim(a)].list()
    for j, b in faces[..i] { discs.append(between_two(a, b, faces[..j])) }

    found.append(discs.filter(disc => {
      narrowest_mm - slack_mm <= 2.0 * disc.radius <= widest_mm
        and disc.center.length() + disc.radius <= 50.0 + slack_mm
    }))
  }

  found
}

fn against_rim(chord: Chord) -> Disc {
  radius = (50.0 + chord.distance_to_middle) / 2.0
  Disc { center: chord.facing * (50.0 - radius), radius }
}

// A circle that touches both chords has its center on the line halfway between them. This slides it
// along that line until it also touches the rim, or one of the others.
fn between_two(a: Chord, b: Chord, others: [Chord]) -> List<Disc> {
  across = a.facing - b.facing
  if across.length() < slack_mm { return [] }
  start = across * ((b.distance_to_middle - a.distance_to_middle) / across.dot(across))
  along = Vector { x: -across.y, y: across.x }.with_length(1.0)
  (radius, growth) = (a.distance_to(start), a.facing.dot(along))

  var slides = List<F64>()
  for other in others {
    closing = growth - other.facing.dot(along)
    if closing.abs() > slack_mm { slides.push((other.distance_to(start) - radius) / closing) }
  }

  // It touches the rim where |start|² + slide² = (room - growth × slide)².
  (room, flatness) = (50.0 - radius, 1.0 - growth * growth)
  discriminant = room * room - flatness * start.dot(start)
  if discriminant >= 0.0 {
    for sign in [-1.0, 1.0] {
      slides.push((sign * discriminant.sqrt() - room * growth) / flatness)
    }
  }

  slides.map(slide => Disc { center: start + along * slide, radius: radius + growth * slide })
}

// Every wire that could be strung without cutting the circle. No weave leaves the survey less room
// to find it.
fn tightest_weave(chords: [Chord], disc: Disc) -> List<Chord> {
  chords.filter(chord => chord.gap_to(disc) >= -slack_mm)
}

// Just the wires that touch the circle. No hole whose largest circle it is leaves more room.
fn loosest_weave(chords: [Chord], disc: Disc) -> List<Chord> {
  chords.filter(chord => chord.gap_to(disc).abs() <= slack_mm)
}

// Whether the bead truly fits through the hole that has this point in it.
fn truly_passes(weave: [Chord], point: Vector, bead_mm: F64) -> Bool {
  faces = weave.map(chord => if chord.distance_to(point) > 0.0 { chord } else { chord.flipped() })
  largest_circles(weave, bead_mm, 100.0).any(disc => {
    faces.all(face => face.distance_to(disc.center) >= disc.radius - slack_mm)
  })
}

fn surveyed_width(hoop: Hoop, weave: [Chord], point: Vector) -> Int {
  sieve = Sieve(weave.map(chord => hoop.wire(chord.from, chord.to)))
  sieve.holes.get(sides(sieve.wires, point.nearest_point()))?.width else panic("no hole is there")
}

test "each hole that the survey finds has its circle among the largest ones" (stops: [Notch; 6]) {
  hoop = orders[8].hoops[1]
  discs = largest_circles(chords_of(hoop), 1.0, 100.0)
  wires = helpers.wires_through(stops.map(stop => hoop.angles[stop] / 10))
  if wires.is_empty() { return }
  for hole, circle in Sieve(wires).holes {
    expect discs.any(disc => {
      -doubt_mm < 2.0 * disc.radius - F64(circle.width) / 10.0 < 0.1 + doubt_mm
        and sides(wires, disc.center.nearest_point()) == hole
    })
  }
}

// A hole's color and its sieve's verdict depend only on the two sizes that it has to tell apart.
test "each hole that an order allows passes a bead just when the bead truly fits" {
  set_time_limit(120s)
  order = orders[each(0..orders.size)]
  for level, hoop in order.hoops {
    chords = chords_of(hoop)
    for lot in order.lots[level..level + 2] {
      bead_mm = F64(lot.width) / 10.0
      for disc in largest_circles(chords, bead_mm - doubt_mm, bead_mm + doubt_mm) {
        expect_judged_truly(hoop, chords, disc, lot.width)
      }
    }
  }
}

fn expect_judged_truly(hoop: Hoop, chords: [Chord], disc: Disc, width: Int) {
  bead_mm = F64(width) / 10.0
  if 2.0 * disc.radius >= bead_mm - slack_mm {
    expect surveyed_width(hoop, tightest_weave(chords, disc), disc.center) >= width
  } else {
    weave = loosest_weave(chords, disc)
    expect (surveyed_width(hoop, weave, disc.center) >= width)
      == truly_passes(weave, disc.center, bead_mm)
  }
}

test "each hole that an own order allows passes a bead just when the bead truly fits" {
  set_time_limit(120s)
  notches = each(6, 8, 9, 10, 12)
  hoop = Hoop.evenly_notched(notches)
  chords = chords_of(hoop)

  // Where more than three wires touch a circle, it's listed many times over.
  var seen = Set<Text>()
  for disc in largest_circles(chords, 8.0 - doubt_mm, 40.0 + doubt_mm) {
    mm = (2.0 * disc.radius).round().to_int() else panic("no circle is that wide")
    if (2.0 * disc.radius - F64(mm)).abs() > doubt_mm or not can_judge(notches, mm) { continue }
    name = [disc.center.x, disc.center.y, disc.radius].map(part => part.to_fixed(7)).join(" ")
    if not seen.add(name) { continue }

    // The survey is proved to find any circle that fits, so this saves most of the slowest ones.
    wires = tightest_weave(chords, disc).map(chord => hoop.wire(chord.from, chord.to))
    if 2.0 * disc.radius >= F64(mm)
        and fits(wires, Circle { center: disc.center.nearest_point(), width: mm * 10 }) {
      continue
    }

    expect_judged_truly(hoop, chords, disc, mm * 10)
  }
}

// For each pair that the form refuses, this has a weave that anyone could string.
const misjudged_weaves: List<(Int, Int, List<Int>)> = [
  (8, 19, [0, 3, 5, 2]),
  (9, 25, [1, 4]),
  (10, 13, [2, 7, 3, 0, 4]),
  (10, 20, [0, 4, 1, 6]),
  (10, 25, [3, 1, 0, 4]),
  (12, 25, [11, 6, 2, 1, 7]),
]

test "no pair of hoop and size is refused unless it would be misjudged" {
  (notches, mm) = (each(6, 8, 9, 10, 12), each(8..=40))
  if can_judge(notches, mm) { return }
  (_, _, stops) =
    misjudged_weaves.first_where(row => row.0 == notches and row.1 == mm) else panic("needless")
  var strand = Strand(Hoop.evenly_notched(notches))
  for stop in stops { strand = strand.tied_to(stop) }
  weave = chords_of(strand.hoop).filter(chord => strand.joins(chord.from, chord.to))
  expect largest_circles(weave, F64(mm), F64(mm) + doubt_mm).any(disc => {
    truly_passes(weave, disc.center, F64(mm))
      and surveyed_width(strand.hoop, weave, disc.center) < mm * 10
  })
}

// Each of these has one hole less than 0.01 mm wider than the bead, and used to fill its order.
test "a weave whose only leak is a hair too wide doesn't fill the order" {
  (order, level, weave) = each(
    (orders[8], 1, [6, 2, 7, 5, 8, 3, 0, 5, 3].list()),
    (orders[9], 0, [8, 11, 5, 3, 9, 6, 2, 9, 5, 10, 9, 11, 2].list()),
  )
  var weaves = copy order.best_weaves
  weaves[level] = weave
  sieves = Job.restore(order, weaves).strands.map(strand => Sieve(strand.wires()))
  expect judge_stack(sieves, order.lots)[level] == :leaks(1)
}

// The widest holes are 22.004 and 14.002 mm, and the beads that should fall are 22 and 14.
test "a top sieve whose only way through is a hair wider than the bead is sound" {
  (order, weave) = each(
    (orders[8], [3, 6, 10, 2, 7, 0, 8, 2, 0].list()),
    (orders[9], [6, 1, 8, 2, 5, 1, 10, 3, 8, 11, 5, 7, 3, 9, 10, 8, 4, 3, 1].list()),
  )
  expect helpers.stack_of(order, [weave]).findings()[0] == :sound
}
