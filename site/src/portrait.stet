// A customer's face, which shows how close the last offer was.
import ./customer { Customer, Mood }

// The shapes are SVG paths in a square of 100. `behind` and `hair` are in the hair's color, and lie
// under and over the face. `finery` is a hat, glasses or jewelry.
data Likeness {
  skin: Literal,
  coat: Literal,
  hair_color: Literal,
  finery_color: Literal,
  behind: Literal = "",
  hair: Literal,
  finery: Literal,
}

const earrings = "M26 61a4 4 0 1 0 .1 0zM74 61a4 4 0 1 0 .1 0z"
const spectacles = "M41 44a8 8 0 1 0 .1 0zm0 1.6a6.4 6.4 0 1 1-.1 0zM59 44a8 8 0 1 0 .1 0zm0 1.6a6.4 6.4 0 1 1-.1 0zM48 50h4v1.6h-4z"

fn likeness(who: Customer) -> Likeness {
  match who {
    :okafor => Likeness {
      skin: "#9a6240",
      coat: "#2f8a72",
      hair_color: "#ec8040",
      finery_color: "#f2c14e",
      behind: "M30 30Q14 12 34 8q10-2 16 6Q62 0 76 10q8 10-6 20z",
      hair: "M26 50Q20 18 50 18t24 32Q68 36 50 32 32 36 26 50z",
      finery: earrings,
    }
    :pike => Likeness {
      skin: "#e9b48f",
      coat: "#233268",
      hair_color: "#f1ede4",
      finery_color: "#233268",
      behind: "M26 44q-6 44 24 48 30-4 24-48z",
      hair: "M27 54q2 34 23 34t23-34q-3 20-23 22-20-2-23-22z",
      finery: "M27 34l-6-14q29-16 58 0l-6 14 4 5q-27-5-54 0z",
    }
    :lulu => Likeness {
      skin: "#f6d2b8",
      coat: "#b52a4c",
      hair_color: "#231a24",
      finery_color: "#f2c14e",
      behind: "M21 72Q12 20 50 18t29 54q-29 6-58 0z",
      hair: "M26 56Q22 22 50 22t24 34l-5-17H31z",
      finery: "M24 32q26-8 52 0l1 4q-27-7-54 0zM68 32Q64 10 84 4q2 20-16 28z",
    }
    :sato => Likeness {
      skin: "#ecc49c",
      coat: "#7d6a4a",
      hair_color: "#cfd2d6",
      finery_color: "#3a2a24",
      behind: "M30 58l-13-4 5-6-9-6 9-3-5-10 11 1 2-8 20 8 20-8 2 8 11-1-5 10 9 3-9 6 5 6-13 4z",
      hair: "M42 28l2-10 5 7 6-9 2 12z",
      finery: spectacles,
    }
    :birdie => Likeness {
      skin: "#f3c9ae",
      coat: "#842a68",
      hair_color: "#d9cfe6",
      finery_color: "#553080",
      behind: "M28 66q-12-2-8-13-6-10 4-15h52q10 5 4 15 4 11-8 13z",
      hair: "M26 50q0-20 24-20t24 20q-8-2-10-10-8 2-14-3-6 5-14 3-2 8-10 10z",
      finery: "M12 37q8-7 19-8 0-17 19-17t19 17q11 1 19 8-38-4-76 0z",
    }
    :rafael => Likeness {
      skin: "#c98f62",
      coat: "#f2ae42",
      hair_color: "#2e1d16",
      finery_color: "#da4c38",
      hair: "M27 52Q18 28 34 24 44 8 66 16q16 6 7 36l-4-14q-14 2-28-5-10 4-14 19z",
      finery: "M37 77q13 8 26 0l3 7-8 5 3 11h-9l-2-10q-10-1-16-6z",
    }
  }
}

table brows(mood: Mood) -> Literal {
  :wistful or :doubtful  => "M36 45l9-2M64 45l-9-2"
  :appalled              => "M36 46q6 0 9-5M64 46q-6 0-9-5"
  :hopeful or :delighted => "M36 44q4-4 9-2M64 44q-4-4-9-2"
}

table mouth(mood: Mood) -> Literal {
  :wistful   => "M44 67q6 3 12 0"
  :appalled  => "M43 70q7-7 14 0"
  :doubtful  => "M44 68l12-1"
  :hopeful   => "M42 65q8 7 16 0"
  :delighted => "M41 64h18q-1 9-9 9t-9-9z"
}

pub view Portrait(who: Customer, mood: Mood) {
  live look = likeness(who)

  <svg
    class="portrait"
    viewBox="0 0 100 100"
    role="img"
    aria-label="{who.title}, looking {mood.name}"
  >
    <path d="M12 100q2-19 38-21 36 2 38 21z" fill={@look.coat}/>
    <path d={@look.behind} fill={@look.hair_color}/>
    <path d="M42 68v13q8 8 16 0V68z" fill={@look.skin}/>
    <ellipse cx="50" cy="52" rx="23" ry="26" fill={@look.skin}/>
    <path d={@look.hair} fill={@look.hair_color}/>
    <path class="cheeks" d="M36 57a4 4 0 1 0 .1 0zM64 57a4 4 0 1 0 .1 0z"/>
    <g class="features">
      <path d={brows(mood)}/>
      if mood == :delighted {
        <path d="M38 53q3-4 6 0M56 53q3-4 6 0"/>
      } else {
        <path d="M41 51v1.5M59 51v1.5" stroke-width="4"/>
      }
      <path d="M50 55l2 5h-3" stroke-width="1.2"/>
      <path d={mouth(mood)} class.open={mood == :delighted}/>
    </g>
    <path d={@look.finery} fill={@look.finery_color}/>
  </svg>
}
