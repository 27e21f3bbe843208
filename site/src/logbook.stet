// What's kept in the browser between visits.
import json { Json }

// The notches that each hoop's wire visits, and the least wire that the order was ever filled with.
pub data Entry { weaves: List<List<Int>> = [], best_mm: Size? = none }
pub Entry is Json

// The entries are under their orders' ids.
pub data Logbook { entries: Map<Text, Entry> = Map(), last_opened: Text = "" }
pub Logbook is Json

pub fn Logbook.entry(self, id: Str) -> Entry { @entries.get(id) else Entry {} }

pub fn Logbook.save_weaves(edit self, id: Str, weaves: [List<Int>]) {
  @entries.get_or_insert(id, Entry {}).weaves = weaves
}

// A worse sieve never replaces a better one's record.
pub fn Logbook.record_filled(edit self, id: Str, used_mm: Size) {
  claim @entry(id).best_mm == min(used_mm, old @entry(id).best_mm else used_mm)

  edit entry = @entries.get_or_insert(id, Entry {})
  entry.best_mm = min(used_mm, entry.best_mm else used_mm)
}
