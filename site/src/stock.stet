// Makes the shop's stock. Shoes that were drawn evenly from every trait would have no families, so
// each pair is a cross between two classic styles, with a little of its own thrown in.
import random
import ./shoe { Shoe, top_level }

// Any style may come in any color, so only the shape of these matters.
const classics: List<Shoe> = [
  classic(height: 9, openness: 0, heel: 2, sole: 2, toe: 4),  // A riding boot.
  classic(height: 5, openness: 0, heel: 1, sole: 8, toe: 0),  // A work boot.
  classic(height: 6, openness: 0, heel: 9, sole: 1, toe: 9),  // A stiletto boot.
  classic(height: 1, openness: 0, heel: 1, sole: 1, toe: 6),  // A brogue.
  classic(height: 1, openness: 1, heel: 0, sole: 7, toe: 1),  // A sneaker.
  classic(height: 0, openness: 2, heel: 8, sole: 0, toe: 9),  // A pump.
  classic(height: 1, openness: 9, heel: 0, sole: 2, toe: 2),  // A beach sandal.
  classic(height: 2, openness: 9, heel: 8, sole: 1, toe: 7),  // A dancing sandal.
  classic(height: 2, openness: 6, heel: 8, sole: 9, toe: 2),  // A platform.
  classic(height: 8, openness: 8, heel: 2, sole: 2, toe: 4),  // A gladiator sandal.
  classic(height: 7, openness: 6, heel: 8, sole: 6, toe: 8),  // Something from a circus.
]

fn classic(height: Int, openness: Int, heel: Int, sole: Int, toe: Int) -> Shoe {
  Shoe { height, openness, heel, color: 0, sole, toe }
}

// No two pairs are the same, or a customer could refuse one and have nothing to say about it.
pub fn generate(count: Size, edit rng: random.Rng) -> List<Shoe> {
  claim result.size == count
  claim result.all_distinct(pair => pair)

  var made = Set<Shoe>()
  while made.size < count { made.add(crossbreed(edit rng)) }
  made.into_list()
}

fn crossbreed(edit rng: random.Rng) -> Shoe {
  mother = classics[rng.below(classics.size)]
  father = classics[rng.below(classics.size)]

  // Squaring keeps most pairs close to their mother, and leaves a few as true hybrids.
  percent = rng.below(100).pow(2) / 200
  Shoe {
    height: inherit(mother.height, father.height, percent, edit rng),
    openness: inherit(mother.openness, father.openness, percent, edit rng),
    heel: inherit(mother.heel, father.heel, percent, edit rng),
    color: rng.below(top_level + 1),
    sole: inherit(mother.sole, father.sole, percent, edit rng),
    toe: inherit(mother.toe, father.toe, percent, edit rng),
  }
}

// A level that's `percent` of the way from one parent's to the other's, give or take a step.
fn inherit(mother: Int, father: Int, percent: Int, edit rng: random.Rng) -> Int {
  hundredths = mother * (100 - percent) + father * percent + rng.below(201) - 100
  (hundredths + 50).floor_div(100).clamp(0, top_level)
}
