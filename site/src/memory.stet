// What a customer remembers of the wanted pair before any has been offered.
import ./shoe { Level, Shoe, Trait }

// Which half of a trait's steps the pair is in.
pub data Memory { about: Trait, is_upper: Bool }

const first_upper_level = 5

pub fn of(pair: Shoe, about: Trait) -> Memory {
  claim result.about == about and result.fits(pair)

  Memory { about, is_upper: pair.level(about) >= first_upper_level }
}

// The halves as people count the steps, from 1.
spec fn is_meant(recalled: Memory, level: Level) -> Bool {
  if recalled.is_upper { 6 <= level + 1 <= 10 } else { 1 <= level + 1 <= 5 }
}

pub fn Memory.allows(self, level: Level) -> Bool {
  claim result == is_meant(self, level)

  (level >= first_upper_level) == @is_upper
}

pub fn Memory.fits(self, pair: Shoe) -> Bool {
  claim result == is_meant(self, pair.level(@about))

  @allows(pair.level(@about))
}

// Such as "on the flat side", in the words at the ends of the trait's gauge.
pub fn Memory.words(self) -> Text {
  "on the {if @is_upper { @about.highest } else { @about.lowest }} side"
}
