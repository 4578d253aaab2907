// A pair of shoes is six traits, and nothing else. Its picture and its name follow from those, so
// two pairs never differ in a way that a customer has no words for.

pub const top_level = 9

// Every trait has the same ten steps, which is what lets a heel be compared with a color.
pub type Level = Int where 0 <= it <= top_level

pub const levels: List<Level> = [0, 1, 2, 3, 4, 5, 6, 7, 8, 9]

pub table Trait | label: Str | lowest: Str | highest: Str {
  height        | "Height"   | "low"       | "tall"
  openness      | "Cut"      | "closed"    | "open"
  heel          | "Heel"     | "flat"      | "high"
  color         | "Color"    | "pale"      | "dark"
  sole          | "Sole"     | "thin"      | "thick"
  toe           | "Toe"      | "round"     | "pointed"
}

pub data Shoe { height: Level, openness: Level, heel: Level, color: Level, sole: Level, toe: Level }

pub fn Shoe.level(self, which: Trait) -> Level {
  match which {
    :height => @height
    :openness => @openness
    :heel => @heel
    :color => @color
    :sole => @sole
    :toe => @toe
  }
}

// The claims on remarks read a pair through `level`, and settle a tie by the order of the traits.
// This ties both to the fields, in the order that README.md gives.
pub proof fn lists_traits_in_order(pair: Shoe) {
  claim Trait.all == [:height, :openness, :heel, :color, :sole, :toe]
  claim Trait.all.map(which => pair.level(which))
    == [pair.height, pair.openness, pair.heel, pair.color, pair.sole, pair.toe]
}

// How many steps apart two pairs are in one trait.
pub fn steps_apart(a: Shoe, b: Shoe, which: Trait) -> Int {
  claim result == max(a.level(which), b.level(which)) - min(a.level(which), b.level(which))

  (a.level(which) - b.level(which)).abs()
}
