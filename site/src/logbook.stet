// The wire and the record of each of the ten.
import json { Json }
import ./stack { Stack, sorts_its_batch }

// The notches that each hoop's wire visits, and the player's record, which is the least wire that
// they ever filled the order with.
pub data Entry { weaves: List<List<Int>> = [], record_mm: Size? = none }

pub Entry is Json {
  is_saved = true
  record_mm as "best_mm"
}

// The entries are under their orders' ids.
pub type Logbook { entries: Map<Text, Entry> }
  // Only a delivery can fill an order or change its record.
  claim every method except [deliver] {
    every id: Text { @entry(id).record_mm == (old self).entry(id).record_mm }
  }
  // Nothing but a save can change a weave.
  claim every method except [save_weaves] {
    every id: Text { @entry(id).weaves == (old self).entry(id).weaves }
  }

pub fn Logbook.new(entries: Map<Text, Entry> = Map()) -> Logbook {
  claim every id: Text { result.entry(id) == (entries.get(id) else Entry {}) }
  claim if entries.is_empty() {
    every id: Text { result.entry(id).record_mm is none }
  }

  Logbook { entries }
}

pub fn Logbook.entry(self, id: Str) -> Entry { @entries.get(id) else Entry {} }

// `seen` is what the caller takes to be saved. A tab that slept may have missed another's work, and
// mustn't replace it.
pub fn Logbook.save_weaves(edit self, id: Str, weaves: [List<Int>], seen: [List<Int>]) {
  claim if (old self).entry(id).weaves == seen {
    @entry(id).weaves == weaves
  } else {
    identical(self, old self)
  }

  claim every other: Text { other == id or @entry(other) == (old self).entry(other) }

  if @entry(id).weaves != seen { return }
  @entries.get_or_insert(id, Entry {}).weaves = weaves
}

// Fills the stack's order if its sieves are sound. No shake comes into it, and a worse sieve never
// replaces a better one's record.
pub fn Logbook.deliver(edit self, stack: Stack) {
  spec job = stack.job
  spec before = (old self).entry(job.order.id)
  claim if sorts_its_batch(job) {
    @entry(job.order.id).record_mm == min(job.used_mm(), before.record_mm else job.used_mm())
  } else {
    identical(self, old self)
  }

  claim @entry(job.order.id).weaves == before.weaves
  claim every other: Text {
    other == job.order.id or @entry(other) == (old self).entry(other)
  }

  if not stack.is_sound() { return }
  used_mm = stack.job.used_mm()
  edit entry = @entries.get_or_insert(stack.job.order.id, Entry {})
  entry.record_mm = min(used_mm, entry.record_mm else used_mm)
}
