// What the page says about a sieve.
import ./batch { Batch }
import ./geometry { Width }
import ./order { Lot }
import ./sieve { Finding, Sieve }
import ./strand { Refusal }

// A width in millimeters, such as "34" or "31.6".
pub fn mm(width: Width) -> Text {
  if width % 10 == 0 { "{width / 10}" } else { "{width / 10}.{width % 10}" }
}

pub fn lot_name(lot: Lot) -> Text { "{mm(lot.width)} mm {lot.glass.name}" }

pub fn describe(finding: Finding, kept: Lot, dropped: Lot) -> Text {
  match finding {
    :leaks(count) => "{count.with_noun("hole")} would leak the {lot_name(kept)}."
    :too_tight => "Too tight: no hole lets the {lot_name(dropped)} through."
    :sound => "Every hole holds the {lot_name(kept)}, and the {dropped.glass.name} can fall."
  }
}

// What a finished shake showed about a sieve that isn't sound.
pub fn describe_failure(batch: Batch, level: Size, finding: Finding) -> Text {
  place = place_name(level, batch.sieves.size)
  kept = batch.lots[level].glass.name
  escaped = batch.escaped(level)
  match finding {
    :leaks(_) if escaped > 0 => "{escaped.with_noun("{kept} bead")} fell through the {place}."
    :leaks(count) => "A lucky shake, but {count.with_noun("hole")} in the {place} would still leak."
    else => "The {place} is too tight for the {batch.lots[level + 1].glass.name} to fall."
  }
}

pub fn measurements(sieve: Sieve) -> Text {
  widest = sieve.holes.values().map(circle => circle.width).max() else return "No holes"
  "{sieve.holes.size.with_noun("hole")}, the widest {mm(widest)} mm"
}

pub fn explain(refusal: Refusal) -> Text {
  match refusal {
    :no_such_notch => "This hoop has no such notch."
    :already_strung => "There's already a wire between those two notches."
    :not_enough_wire(missing_mm) => "The wire is {missing_mm} mm too short to reach that notch."
  }
}

// The name of a place in a stack of `sieve_count` sieves, counting down to the dish.
pub table place_name(level: Int, sieve_count: Int) -> Str {
  0 | 1 => "sieve"
  0 | _ => "top sieve"
  1 | 2 => "lower sieve"
  _ | _ => "dish"
}

pub fn capitalized(text: Str) -> Text { "{text[..1].upper_ascii()}{text[1..]}" }
