// What a customer says about a pair that isn't the one.
import ./shoe { Level, Shoe, Trait, steps_apart }

pub type Direction = less | more

// How strongly a remark is put, and the differences that each way of putting it stands for.
pub table Degree | fewest_steps: Int | most_steps: Int {
  slightly       | 1                 | 1
  plainly        | 2                 | 3
  much           | 4                 | 9
}

// What the help promises of each wording. It's kept apart from the table, which it checks.
spec fn means(degree: Degree, steps: Int) -> Bool {
  match degree {
    :slightly => steps == 1
    :plainly => steps == 2 or steps == 3
    :much => steps >= 4
  }
}

// `from` is the level that the offered pair had in that trait.
pub data Remark { about: Trait, from: Level, direction: Direction, degree: Degree }

// Returns none if the offered pair is the wanted one. A tie goes to the earliest trait.
pub fn remark_on(offered: Shoe, wanted: Shoe) -> Remark? {
  claim (result is none) == (offered == wanted)
  claim if result is some(said) {
    every other: Trait {
      steps_apart(offered, wanted, other) <= steps_apart(offered, wanted, said.about)
    }
  }

  claim if result is some(said) {
    every other: Trait {
      if Int(other) < Int(said.about) {
        steps_apart(offered, wanted, other) < steps_apart(offered, wanted, said.about)
      }
    }
  }

  claim if result is some(said) {
    apart = steps_apart(offered, wanted, said.about)
    said.from == offered.level(said.about)
      and (said.direction == :more) == (wanted.level(said.about) > said.from)
      and said.degree.fewest_steps <= apart <= said.degree.most_steps
      and means(said.degree, apart)
  }

  // A remark never sends the clerk away from the wanted pair, or back to the refused one.
  claim if result is some(said) { said.fits(wanted) and not said.fits(offered) }

  about = most_different_trait(offered, wanted)
  from = offered.level(about)
  steps = wanted.level(about) - from
  if steps == 0 { return none }
  Remark {
    about,
    from,
    direction: if steps > 0 { :more } else { :less },
    degree: degree_of(steps.abs()),
  }
}

fn most_different_trait(a: Shoe, b: Shoe) -> Trait {
  Trait.all.max_by(which => steps_apart(a, b, which)) else panic("there are six traits")
}

table degree_of(steps: Int) -> Degree {
  1     => :slightly
  2..=3 => :plainly
  else  => :much
}

// A level that's on the side that the remark points to, and as far off as its wording says.
spec fn is_meant(said: Remark, level: Level) -> Bool {
  (level > said.from) == (said.direction == :more) and means(said.degree, (level - said.from).abs())
}

// Whether the wanted pair could have this level in the trait that the remark is about.
pub fn Remark.allows(self, level: Level) -> Bool {
  claim result == is_meant(self, level)

  steps = if @direction == :more { level - @from } else { @from - level }
  @degree.fewest_steps <= steps <= @degree.most_steps
}

pub fn Remark.fits(self, pair: Shoe) -> Bool {
  claim result == is_meant(self, pair.level(@about))

  @allows(pair.level(@about))
}

// The remark as a phrase, such as "a much lower heel".
pub fn Remark.words(self) -> Text {
  (article, change) = wording(@about, @direction)
  adverb = match @degree {
    :slightly => "slightly "
    :plainly => ""
    :much => "much "
  }

  "{article}{adverb}{change}"
}

table wording(about: Trait, direction: Direction) -> (Str, Str) {
  :height   | :less => ("", "shorter on the leg")
  :height   | :more => ("", "taller on the leg")
  :openness | :less => ("", "more closed in")
  :openness | :more => ("", "more open")
  :heel     | :less => ("a ", "lower heel")
  :heel     | :more => ("a ", "higher heel")
  :color    | :less => ("a ", "paler color")
  :color    | :more => ("a ", "darker color")
  :sole     | :less => ("a ", "thinner sole")
  :sole     | :more => ("a ", "thicker sole")
  :toe      | :less => ("a ", "rounder toe")
  :toe      | :more => ("a ", "pointier toe")
}
