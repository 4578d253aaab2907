// One customer's visit to the shop, and the text that the browser keeps of it.
import json { Json }
import ./customer { Customer }
import ./search { Notes, Search }
import ./wall { Wall }

// The same customer may come in again for the same pair, so `id` tells one visit from another.
pub data Visit { id: Text, customer: Customer, search: Search } where search.remembered.is_empty()

data Kept { id: Text, customer: Customer, notes: Notes }

// Players' saved games have the customer under this name.
Kept is Json {
  is_saved = true
  customer as "visitor"
}

fn Visit.kept(self) -> Kept {
  Kept { id: @id, customer: @customer, notes: @search.notes() }
}

pub fn Visit.to_text(self) -> Text { json.encode(@kept()) }

pub fn Visit.is_kept_in(self, text: Str) -> Bool { json.try_decode<Kept>(text) == @kept() }

// Returns none if the text can't be read, or can't be a real search.
pub fn Visit.from_text(take shelves: Frozen<Wall>, text: Str) -> Visit? {
  Kept { id, customer, notes } = try json.try_decode<Kept>(text)
  Visit { id, customer, search: try Search.resume(shelves, notes) }
}

pub proof fn reads_back(written: Visit) {
  claim Visit.from_text(written.search.wall, written.to_text()) == written
}
