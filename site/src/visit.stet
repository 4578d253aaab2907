// One customer's visit to the shop, and the text that the browser keeps of it.
import json { Json }
import ./customer { Customer }
import ./search { Notes, Search }
import ./wall { Wall }

// The same customer may come in again for the same pair, so `id` tells one visit from another.
pub data Visit { id: Text, visitor: Customer, hunt: Search } where hunt.remembered.is_empty()

data Kept { id: Text, visitor: Customer, notes: Notes }
Kept is Json { is_saved = true }

fn Visit.kept(self) -> Kept { Kept { id: @id, visitor: @visitor, notes: @hunt.notes() } }

pub fn Visit.to_text(self) -> Text { json.encode(@kept()) }

pub fn Visit.is_kept_in(self, text: Str) -> Bool { json.try_decode<Kept>(text) == @kept() }

// Returns none if the text can't be read, or can't be a real search.
pub fn Visit.from_text(take shelves: Frozen<Wall>, text: Str) -> Visit? {
  Kept { id, visitor, notes } = try json.try_decode<Kept>(text)
  Visit { id, visitor, hunt: try Search.resume(shelves, notes) }
}

pub proof fn reads_back(written: Visit) {
  claim Visit.from_text(written.hunt.wall, written.to_text()) == written
}
