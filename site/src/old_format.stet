// How the earlier version saved its work: all the ten in one text, and all own orders in another.
import json { Json }
import ./design { Design, id_of }
import ./drawer { Drawer, Drawers }
import ./logbook { Entry }
import ./shelf { Card, OwnOrder, fills }

pub data OldLogbook { entries: Map<Text, Entry> = Map(), last_opened: Text = "" }
pub OldLogbook is Json

// The oldest order comes first. The claim is checked when it's read.
pub type OldShelf { cards: Map<Design, Card> = Map() }
  claim every design, card in @cards {
    card.best_weaves.is_empty() or fills(design, card.best_weaves)
  }

pub OldShelf is Json

// A new player gets no records from here.
pub fn OldLogbook.new() -> OldLogbook {
  claim result.entries.is_empty()

  OldLogbook {}
}

pub fn OldShelf.new() -> OldShelf {
  claim result.cards.is_empty()

  OldShelf {}
}

// Each order is in the drawer that it would have been given today.
pub fn OldShelf.drawers(self) -> Drawers {
  var drawers = Drawers()
  for design, card in @cards {
    drawer = Drawer { place: drawers.size, order: OwnOrder(design, card) }
    drawers[id_of(design)] = drawer
  }

  drawers
}

// Each key has today's save if there is one, and otherwise the earlier version's.
pub fn overlaid<T: Copy + Equal + Owned>(older: Map<Text, T>, newer: Map<Text, T>) -> Map<Text, T> {
  claim every key: Text {
    result.get(key) == if newer.has(key) { newer.get(key) } else { older.get(key) }
  }

  var both = older
  for key, value in newer { both[key] = value }
  both
}
