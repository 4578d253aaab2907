import test_tabs { BrowserTab, TestColor, css, open_blank_tab, open_tab, wait }
import ./fisheye { Mesh }
import ./lens { Lens }
import ./point { Point }
import ./shoe { Shoe }
import ./slot { Slot }
import ./wall { Wall }

pub const canvas = css("#wall")
pub const dimming_switch = "Dim the pairs that are ruled out"

// Without a GPU each frame is slow, so the tests have few of them.
pub fn open_shop() -> BrowserTab {
  tab = open_tab("/")
  tab.set_frame_rate(10)
  wait(200ms)
  tab
}

// The place that the counter calls "Shelf 3, place 7".
pub fn at(shelf: Int, place: Int) -> Slot { (shelf - 1) * 100 + place - 1 }

// A wall on which the pair at place 4821 has height 4, openness 8, heel 2 and color 1.
pub fn numbered_wall() -> Frozen<Wall> {
  pairs = List.filled_by(10_000, n => {
    Shoe {
      height: n / 1000,
      openness: n / 100 % 10,
      heel: n / 10 % 10,
      color: n % 10,
      sole: 0,
      toe: 0,
    }
  })

  Frozen.of(Wall.holding(pairs))
}

// What the six customers of `kept_day` want, in order.
pub const wishes: List<Slot> = [
  at(85, 89), at(12, 70), at(70, 15), at(30, 30), at(45, 80), at(5, 5),
]

// What the browser keeps of a search. These take any numbers, so that a test can damage a save.
fn kept_search(wanted: Int, refused: [Int], is_sold: Bool) -> Text {
  places = refused.map(place => "{place}").join(",")
  "\{\"wanted\":{wanted},\"refused\":[{places}],\"is_sold\":{is_sold}}"
}

// What it keeps of an ordinary visit by Captain Pike.
pub fn kept_visit(wanted: Int = at(85, 89), refused: [Int] = [], id: Str = "first") -> Text {
  "\{\"id\":\"{id}\",\"visitor\":\"pike\",\"notes\":{kept_search(wanted, refused, false)}}"
}

// What it keeps of one customer's turn in a day.
pub fn kept_turn(
  wanted: Int,
  refused: [Int] = [],
  is_sold: Bool = false,
  lightings: Int = 0,
  is_lamp_lit: Bool = false,
) -> Text {
  search = kept_search(wanted, refused, is_sold)
  "\{\"hunt\":{search},\"lightings\":{lightings},\"is_lamp_lit\":{is_lamp_lit}}"
}

// What it keeps of a day that has got to the last of these turns. The rest have their `wishes`.
pub fn kept_day(begun: [Text] = [], is_closed: Bool = false, id: Str = "today") -> Text {
  turns = begun + wishes[begun.size..].map(wanted => kept_turn(wanted))
  `{"id":"ID","turns":[TURNS],"serving":SERVING,"is_closed":CLOSED}`
    .replace("TURNS", turns.join(","))
    .replace("SERVING", "{max(begun.size - 1, 0)}")
    .replace("CLOSED", "{is_closed}")
    .replace("ID", id)
}

// The first places on the top shelf, none of which is among the `wishes`.
pub fn first_places(count: Int) -> List<Slot> { List<Slot>.filled_by(count, place => place) }

// Opens the shop in a browser that has kept this game.
pub fn open_kept(game: Str, width: Int = 1280, height: Int = 800) -> BrowserTab {
  tab = open_blank_tab()
  tab.store(:local, "search", game)
  tab.resize(width, height)
  tab.visit("/")
  tab.set_frame_rate(2)
  tab
}

// The first customers of `kept_day`, each of whom has bought at the first offer.
pub fn quick_sales(count: Int) -> List<Text> {
  wishes[..count].map(wanted => kept_turn(wanted, is_sold: true))
}

pub fn text_of(tab: BrowserTab, selector: Str) -> Text { tab.texts(css(selector)).join("") }

// The sales book's line, under the shop's name.
pub fn book(tab: BrowserTab) -> Text { text_of(tab, ".sales-book") }

pub fn is_warning(tab: BrowserTab) -> Bool {
  tab.is_visible("Can’t save the game. A reload would lose progress.")
}

// During a day, this goes on to say which of the six the customer is.
pub fn customer_name(tab: BrowserTab) -> Text { text_of(tab, ".bubble h2") }

pub fn points(tab: BrowserTab) -> Int? { text_of(tab, ".patience strong").to_int() }
pub fn takings(tab: BrowserTab) -> Int? { text_of(tab, ".takings strong").to_int() }

// The summary's figures for the day and for the best day.
pub fn totals(tab: BrowserTab) -> List<Text> { tab.texts(css(".totals dd")) }

pub fn is_lamp_lit(tab: BrowserTab) -> Bool { tab.is_visible("The lamp is lit") }

// These leave Captain Pike's ordinary search with 21 pairs that fit.
pub const five_offers: List<Slot> = [at(51, 21), at(58, 18), at(90, 25), at(87, 41), at(88, 43)]

// How the counter lists them.
pub const five_refusals: List<Text> = [
  "5 a thinner sole",
  "4 a much lower heel",
  "3 much more closed in",
  "2 much shorter on the leg",
  "1 a much lower heel",
]

// Long enough for the glass to come to rest.
pub fn settle() { wait(1s) }

pub fn mesh_on(place: Slot, power: F64 = 11.0) -> Mesh {
  Mesh(Lens { focus: slot.middle_of(place), power })
}

pub fn area_of(outline: [Point]) -> F64 {
  var twice = 0.0
  for i in 2..outline.size { twice += outline[i].side_of(outline[0], outline[i - 1]) }
  twice.abs() / 2.0
}

// The spot that's this share of the way across and down a place.
pub fn within(mesh: Mesh, place: Slot, share: Point) -> Point {
  shape = mesh.outline(place)
  top = shape.top_left.toward(shape.top_right, share.x)
  top.toward(shape.bottom_left.toward(shape.bottom_right, share.x), share.y)
}

// A spot of bare wall, above the toes of the pair.
pub fn backdrop(mesh: Mesh, place: Slot) -> Point { within(mesh, place, point.at(0.85, 0.3)) }

// The pixel of the canvas that's this share of the way across and down it.
pub fn pixel(tab: BrowserTab, spot: Point) -> Point {
  box = tab.bounding_box(canvas)
  spot.times(point.at(box.width, box.height))
}

pub fn point_mouse(tab: BrowserTab, spot: Point) {
  Point { x, y } = pixel(tab, spot)
  tab.point_at(canvas, x, y)
}

pub fn color_at(tab: BrowserTab, spot: Point, target: Str = canvas) -> Text {
  box = tab.bounding_box(target)
  TestColor { r, g, b, .. } = tab.color_at(target, spot.x * box.width, spot.y * box.height)
  "#{r.hex(2)}{g.hex(2)}{b.hex(2)}"
}

// Whether the place has a refusal's number, going by the red beside its digit.
pub fn has_number(tab: BrowserTab, mesh: Mesh, place: Slot) -> Bool {
  shape = mesh.outline(place)
  beside_digit = shape.middle().toward(shape.top_right, 0.6) + point.at(0.006, 0.0)
  color_at(tab, beside_digit) == "#9c2338"
}

// The colors of places all over the wall, with the glass at rest on `focus`.
pub fn lights(tab: BrowserTab, focus: Slot) -> List<Text> {
  mesh = mesh_on(focus)
  List.filled_by(99, i => color_at(tab, backdrop(mesh, 99 * (i + 1))))
}

// The wall of an empty place.
pub const bare_wood = "#452a17"

pub fn place_in_hand(tab: BrowserTab) -> Text { text_of(tab, ".place") }

// Reads "Shelf 3, place 7" back as a number.
pub fn slot_in_hand(tab: BrowserTab) -> Int {
  numbers = place_in_hand(tab).replace(",", "").words().list().filter_map(word => word.to_int())
  (numbers[0] - 1) * 100 + numbers[1] - 1
}

// Takes hold of a pair by the arrow keys.
pub fn go_to(tab: BrowserTab, place: Slot) {
  from = slot_in_hand(tab)
  press_arrows(tab, place % 100 - from % 100, "left", "right")
  press_arrows(tab, place / 100 - from / 100, "up", "down")
}

pub fn offer_each(tab: BrowserTab, places: [Slot]) {
  for place in places {
    go_to(tab, place)
    tab.press("enter")
  }
}

fn press_arrows(tab: BrowserTab, steps: Int, back: Str, forward: Str) {
  key = if steps < 0 { back } else { forward }
  for _ in 0..steps.abs() / 10 { tab.press("shift+{key}") }
  for _ in 0..steps.abs() % 10 { tab.press(key) }
}

pub fn speech(tab: BrowserTab) -> Text { text_of(tab, ".bubble p") }

pub fn tally(tab: BrowserTab) -> Text { text_of(tab, ".tally p") }

// The rows of the counter's list, newest first.
pub fn refusals(tab: BrowserTab) -> List<Text> { tab.texts(css(".refusals li")) }

// Whether there's an ordinary customer who has yet to be offered anything.
pub fn is_fresh(tab: BrowserTab) -> Bool {
  refusals(tab).is_empty() and tally(tab) == "10,000 pairs fit so far"
}

// What was said of each refused pair, oldest first.
pub fn remarks(tab: BrowserTab) -> List<Text> { tab.texts(css(".refusals .words")).reversed() }

// Reads a remark as a player would, without the code that works out which pairs fit.
pub fn agrees(words: Str, refused: Shoe, pair: Shoe) -> Bool {
  meanings = [
    ("taller", "shorter", pair.height - refused.height),
    ("open", "closed", pair.openness - refused.openness),
    ("higher", "lower", pair.heel - refused.heel),
    ("darker", "paler", pair.color - refused.color),
    ("thicker", "thinner", pair.sole - refused.sole),
    ("pointier", "rounder", pair.toe - refused.toe),
  ]

  (more, _, rise) = meanings.first_where(row => words.contains(row.0) or words.contains(row.1))
    else panic("the remark names no trait")
  steps = if words.contains(more) { rise } else { -rise }
  if words.contains("slightly") {
    steps == 1
  } else if words.contains("much") {
    steps >= 4
  } else {
    2 <= steps <= 3
  }
}

// Offers the nearest pair that fits until one is bought, and returns the places that were offered.
pub fn make_sale(tab: BrowserTab) -> List<Int> {
  // A new customer takes a moment to come in.
  wait(500ms)
  var offered = List<Int>()
  while remarks(tab).size == offered.size {
    if offered.size == 25 { panic("the search isn't getting anywhere") }
    tab.press("n")
    offered.push(slot_in_hand(tab))
    tab.press("enter")
  }

  offered
}

// Sells this pair, and returns what the receipt says of the pay.
pub fn sell(tab: BrowserTab, place: Slot) -> Text {
  offer_each(tab, [place])
  settle()
  text_of(tab, ".pay")
}

pub fn serve_next(tab: BrowserTab) {
  tab.click("Serve the next")
  wait(500ms)
}
