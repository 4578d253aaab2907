// The people who come into the shop, and what they say.
import json { Json }
import ./memory { Memory }
import ./remark { Degree, Remark }
import ./search { Answer }
import ./shoe { Trait }

pub table Customer | title: Str {
  okafor           | "Mrs. Okafor"
  pike             | "Captain Pike"
  lulu             | "Lulu Marchetti"
  sato             | "Professor Sato"
  birdie           | "Aunt Birdie"
  rafael           | "Rafael"
}

Customer is Json

// They come in turn, and each wants a new pair every time.
pub fn Customer.next(self) -> Customer { Customer.all[(Int(self) + 1) % Customer.all.size] }

// What each remembers of the wanted pair, during a day.
pub table Customer.remembers(self) -> List<Trait> {
  :okafor => [:openness, :heel, :color]
  :pike   => [:height, :sole]
  :lulu   => [:heel, :toe]
  :sato   => [:color]
  :birdie => [:height]
  :rafael => []
}

// The points that each comes in with, during a day.
pub table Customer.patience(self) -> Int {
  :okafor => 15
  :pike   => 14
  :lulu   => 13
  :sato   => 12
  :birdie => 11
  :rafael => 10
}

table story(who: Customer) -> Str {
  :okafor => "I danced in them at my sister’s wedding, and I’ve thought of them ever since."
  :pike   => "They went over the side off Valparaíso. Finest pair I ever owned."
  :lulu   => "I wore them on opening night, darling, and somebody walked off in them."
  :sato   => "I took them off to think, in 1987, and I forget where."
  :birdie => "The dog ate the left one, and I never could forgive the right."
  :rafael => "I saw them once, getting onto a tram. I didn’t sleep for a week."
}

table thanks(who: Customer) -> Str {
  :okafor => "Oh, there they are. I can almost hear the band."
  :pike   => "Salvaged, by thunder! And not even damp."
  :lulu   => "Darling, you’ve found them! I shall thank you in my speech."
  :sato   => "Ah, yes. And now I remember what I was thinking about."
  :birdie => "The very ones! These are going on top of the wardrobe."
  :rafael => "It’s them. Tonight I shall sleep like a baby."
}

pub type Mood = wistful | appalled | doubtful | hopeful | delighted

pub fn mood_after(answer: Answer?) -> Mood {
  match answer {
    none => :wistful
    some(:refused(said) | :seen_before(said)) => match said.degree {
      :much => :appalled
      :plainly => :doubtful
      :slightly => :hopeful
    }
    some(:bought | :already_served) => :delighted
  }
}

// `point` is the part that the clerk has to act on, which the page puts in bold.
pub data Speech { lead: Text, point: Text = "" }

// `answer` is none until a pair has been offered. `turn` varies the wording.
pub fn Customer.speech(self, answer: Answer?, turn: Size) -> Speech {
  match answer {
    none => Speech {
      lead: "{story(self)} ",
      point: "Show me any pair, and I’ll say how mine differed.",
    }
    some(:refused(said)) => refusal(exclamation(said.degree, turn % 3), said)
    some(:seen_before(said)) => refusal("You’ve shown me those.", said)
    some(:bought | :already_served) => Speech { lead: thanks(self) }
  }
}

// What a customer opens with during a day.
pub fn Customer.recollection(self, memories: [Memory]) -> Speech {
  phrases = memories.map(recalled => "the {recalled.about.label.lower_ascii()} {recalled.words()}")
  final = phrases.last()
    else return Speech { lead: "{story(self)} ", point: "I remember nothing about them." }

  others = phrases[..phrases.size - 1].join(", ")
  Speech {
    lead: "I remember ",
    point: if others.is_empty() { "{final}." } else { "{others} and {final}." },
  }
}

// What a customer says of the pair that used up the last of their patience.
pub fn parting(said: Remark) -> Speech { refusal("I’m out of patience.", said) }

fn refusal(opening: Str, said: Remark) -> Speech {
  verb = if said.about is :heel | :sole | :toe { "had" } else { "were" }
  Speech { lead: "{opening} Mine {verb} ", point: "{said.words()}." }
}

// If even the biggest difference is slight, the pair really is close.
table exclamation(degree: Degree, choice: Int) -> Str {
  :much     | 0 => "Nothing like them."
  :much     | 1 => "Oh, heavens, no."
  :much     | _ => "Goodness, no."
  :plainly  | 0 => "Not those."
  :plainly  | 1 => "Hmm, no."
  :plainly  | _ => "No, but keep going."
  :slightly | 0 => "Oh, so close!"
  :slightly | 1 => "Very nearly!"
  :slightly | _ => "Almost!"
}
