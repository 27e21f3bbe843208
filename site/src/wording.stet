// What the page says about a sieve, and about each thing that it refuses.
import ./batch { Batch }
import ./design {
  Flaw, longest_spool_mm, longest_title, most_beads, most_bulk, narrowest_mm, notch_counts,
  shortest_spool_mm, widest_mm,
}
import ./geometry { Width }
import ./order { Lot }
import ./shelf { Rejection, SpoolRefusal, most_orders }
import ./sieve { Finding, Sieve }
import ./strand { Refusal }

// A width in millimeters, such as "34" or "31.6".
pub fn mm(width: Width) -> Text {
  if width % 10 == 0 { "{width / 10}" } else { "{width / 10}.{width % 10}" }
}

pub fn lot_name(lot: Lot) -> Text { "{mm(lot.width)} mm {lot.glass.name}" }

pub fn describe_finding(finding: Finding, kept: Lot, dropped: Lot) -> Text {
  match finding {
    :leaks(count) => "{count.with_noun("hole")} would leak the {lot_name(kept)}."
    :too_tight => "Too tight: no hole lets the {lot_name(dropped)} through."
    :sound => "Every hole holds the {lot_name(kept)}, and the {dropped.glass.name} can fall."
  }
}

// What a finished shake showed about a sieve that isn't sound.
pub fn describe_failed_shake(batch: Batch, level: Size, finding: Finding) -> Text {
  place = place_name(level, batch.sieves.size)
  kept = batch.lots[level].glass.name
  escaped = batch.escaped(level)
  match finding {
    :leaks(_) if escaped > 0 => "{escaped.with_noun("{kept} bead")} fell through the {place}."
    :leaks(count) => "A lucky shake, but {count.with_noun("hole")} in the {place} would still leak."
    else => "The {place} is too tight for the {batch.lots[level + 1].glass.name} to fall."
  }
}

pub fn measurements(sieve: Sieve) -> Text {
  widest = sieve.holes.values().map(circle => circle.width).max() else return "No holes"
  "{sieve.holes.size.with_noun("hole")}, the widest {mm(widest)} mm"
}

pub fn explain_refused_stretch(refusal: Refusal) -> Text {
  match refusal {
    :no_such_notch => "This hoop has no such notch."
    :already_strung => "There's already a wire between those two notches."
    :not_enough_wire(missing_mm) => "The wire is {missing_mm} mm too short to reach that notch."
  }
}

pub fn explain_refused_step(missing_mm: Int) -> Text {
  "The spool is now {missing_mm} mm too short to bring that wire back."
}

pub fn explain_flaw(flaw: Flaw) -> Text {
  match flaw {
    :title => "The title must have 1 to {longest_title} characters."
    :shape => "There must be two sizes and one hoop, or three sizes and two hoops."
    :width(lot) =>
      "Size {lot + 1} must be a whole number of millimeters from {narrowest_mm} to {widest_mm}."
    :not_smaller(lot) => "Size {lot + 1} must be smaller than size {lot}."
    :count(lot) => "There must be 1 to {most_beads} beads of size {lot + 1}, as a whole number."
    :too_bulky(bulk) =>
      "The batch needs fewer or smaller beads to fit the hoop: count × width × width "
        + "comes to {bulk}, and {most_bulk} is the most."
    :notches => "A hoop must have {one_of(notch_counts)} notches."
    :too_close(_, mm, notches, nearest_mm) =>
      "A hoop of {notches} notches has holes that are too close to "
        + "{mm} mm to judge, so use {one_of(nearest_mm)} mm or another hoop."
    :spool => "The spool must be a whole number of millimeters from {shortest_spool_mm} to {longest_spool_mm}."
  }
}

// A choice of numbers, such as "18" or "6, 8 or 9".
fn one_of(numbers: [Int]) -> Text {
  words = numbers.map(number => "{number}")
  last = words.size - 1
  if last < 1 { words.join("") } else { "{words[..last].join(", ")} or {words[last]}" }
}

pub fn explain_rejection(rejection: Rejection) -> Text {
  match rejection {
    :shelf_is_full(count) if count > most_orders => "You have {count} orders of your own, and {most_orders} is the most, so delete {count - most_orders + 1} first."
    :shelf_is_full(_) =>
      "You have {most_orders} orders of your own, which is the most, so delete one first."
    :cant_be_strung =>
      "Its weave breaks a rule of stringing, or needs more wire than its spool holds."
    :doesnt_fill => "Its weave doesn't fill its order."
  }
}

pub fn explain_spool_refusal(refusal: SpoolRefusal) -> Text {
  match refusal {
    :order_is_gone => "This order has been changed or deleted in another tab."
    :out_of_range => explain_flaw(:spool)
    :shorter_than_wire(mm) =>
      "The wire that's strung takes {mm} mm, so make the spool at least that, or unpick some first."
    :shorter_than_best(mm) => "The best weave takes {mm} mm, so make the spool at least that."
    :same_as_another => "You already have this order with that spool, so choose another length, or delete that one first."
  }
}

// The name of a place in a stack of `sieve_count` sieves, counting down to the dish.
pub table place_name(level: Int, sieve_count: Int) -> Str {
  0 | 1 => "sieve"
  0 | _ => "top sieve"
  1 | 2 => "lower sieve"
  _ | _ => "dish"
}

pub fn capitalized(text: Str) -> Text { "{text[..1].upper_ascii()}{text[1..]}" }
