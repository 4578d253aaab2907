// The wall of shoes.
import random
import ./shelving
import ./shoe { Shoe }
import ./slot { Slot, slot_count }
import ./stock

// Every player gets the same wall, so that its geography can be learned. Shelving sometimes splits
// a kind between two corners, and of the first seventy seeds this one keeps the kinds most compact.
pub const shop_seed = 25

pub type Wall { pub readonly pairs: List<Shoe> }
  // Every place holds a pair, and no pair is in two places.
  claim @pairs.size == slot_count
  claim @pairs.all_distinct(pair => pair)

// The same seed gives the same wall.
pub fn Wall.new(seed: Int) -> Wall {
  var rng = random.new(seed)
  delivery = stock.generate(slot_count, edit rng)
  Wall.holding(shelving.arrange(delivery, edit rng))
}

// A wall with these pairs, in this order.
pub fn Wall.holding(take pairs: List<Shoe>) -> Wall {
  proved require pairs.size == slot_count and pairs.all_distinct(pair => pair)

  Wall { pairs }
}

pub fn Wall.at(self, place: Slot) -> Shoe { @pairs[place] }
