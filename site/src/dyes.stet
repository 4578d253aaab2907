// The colors that shoes come in.
import ./shoe { Level }

data Rgb { red: Int, green: Int, blue: Int }

fn rgb(hex: Int) -> Rgb {
  Rgb { red: hex >> 16, green: (hex >> 8) & 255, blue: hex & 255 }
}

fn Rgb.mixed(self, other: Rgb, percent: Int) -> Rgb {
  Rgb {
    red: @red + (other.red - @red) * percent / 100,
    green: @green + (other.green - @green) * percent / 100,
    blue: @blue + (other.blue - @blue) * percent / 100,
  }
}

fn Rgb.css(self) -> Text { "#{@red.hex(2)}{@green.hex(2)}{@blue.hex(2)}" }

// `niche` is the color of the wall behind the shoe, which lets its color be seen from far off.
pub data Dye { name: Text, leather: Text, trim: Text, lining: Text, shadow: Text, niche: Text }

fn dye(name: Str, leather: Int, niche: Int) -> Dye {
  (color, ink, tan) = (rgb(leather), rgb(0x24121a), rgb(0xd9a070))

  // A dark lining wouldn't show against the darkest leathers.
  lining = if color.red < 0x60 { color.mixed(tan, 62) } else { color.mixed(ink, 58) }
  Dye {
    name,
    leather: color.css(),
    trim: color.mixed(ink, 22).css(),
    lining: lining.css(),
    shadow: color.mixed(ink, 40).css(),
    niche: rgb(niche).css(),
  }
}

// Each is darker than the one before, so that "paler" and "darker" mean what they say.
const dyes: List<Dye> = [
  dye("Ivory", 0xfff6e0, 0xe4dcc6),
  dye("Butter", 0xf8da7c, 0xefe3b8),
  dye("Marigold", 0xf2ae42, 0xf6dcae),
  dye("Tangerine", 0xec8040, 0xf7d0ac),
  dye("Scarlet", 0xda4c38, 0xf5bfa8),
  dye("Cherry", 0xb52a4c, 0xecb0ae),
  dye("Plum", 0x842a68, 0xd9a9be),
  dye("Violet", 0x553080, 0xbfa9d0),
  dye("Navy", 0x233268, 0xa5b0d4),
  dye("Black", 0x1b1a22, 0x9fabb8),
]

pub fn of(color: Level) -> read Dye { dyes[color] }

// The colors of a map of one trait, from its lowest level to its highest.
pub table trend_color(level: Level) -> Literal {
  0 => "#fdf8d8"
  1 => "#e9f2bc"
  2 => "#cbe9b0"
  3 => "#a3dab0"
  4 => "#78c9b6"
  5 => "#5cbcc8"
  6 => "#52aad8"
  7 => "#5c96e2"
  8 => "#7380e4"
  9 => "#8f68dc"
}
