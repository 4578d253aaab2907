// Cuts the pieces that a shoe is drawn from.
import math
import ./last {
  Curve, Last, ankle_station, ball_station, curve, seat_station, share_of, tip_station, trace_line,
}
import ./point { Point, at }
import ./shoe { Level, Shoe }

// `shine` and `lace` are lines, and the others are filled shapes.
pub type Material = leather | trim | lining | insole | hide | rubber | cork | shine | lace

pub data Piece { material: Material, outline: List<Point> }

// From this much openness, a shoe is made of straps.
const strappy = 6

// The station at which the back of a shoe ends.
fn top_station(height: Level) -> F64 {
  if height < 3 { 2.52 + 0.16 * F64(height) } else { 3.04 + 0.16 * F64(height - 3) }
}

// The station at which its front ends. On a low shoe, a collar runs from there round to the back.
table throat_station(height: Level) -> F64 {
  0    => 0.92
  1    => 1.45
  2    => 1.95
  else => top_station(height)
}

type Cutter { pair: Shoe, form: Last, collar: Curve, top: F64, throat: F64, fineness: Int }

// The pieces, in the order in which they're painted. `fineness` is the number of points on each
// curve.
pub fn pieces(pair: Shoe, fineness: Int) -> List<Piece> {
  form = Last(pair)
  (top, throat) = (top_station(pair.height), throat_station(pair.height))
  cutter = Cutter { pair, form, collar: collar_of(form, throat, top), top, throat, fineness }
  upper = if pair.openness >= strappy { cutter.sandal() } else { cutter.closed_upper() }
  upper + cutter.underside()
}

pub fn height_of(cut: [Piece]) -> F64 {
  var height = 0.0
  for part in cut {
    for spot in part.outline { height = max(height, spot.y) }
  }

  height
}

fn collar_of(form: Last, throat: F64, top: F64) -> Curve {
  (from, to) = (form.front(throat), form.back(top))
  drop = 0.2 * (form.seat.y - form.ball.y)
  curve(
    from,
    from.toward(to, 0.3) + at(-drop, -8.0 - drop),
    from.toward(to, 0.62) + at(drop * 0.5, -4.0),
    to,
  )
}

fn piece(material: Material, take outline: List<Point>) -> Piece { Piece { material, outline } }

// The edge of the leather, which follows the front rail and then the collar.
fn Cutter.edge(self, station: F64) -> Point {
  if station <= @throat or @throat == @top { return @form.front(station) }
  @collar.point((station - @throat) / (@top - @throat))
}

// The point that's this deep into the shoe, from 0 at the leather's edge to 1 at the back rail.
fn Cutter.inside(self, station: F64, depth: F64) -> Point {
  @edge(station).toward(@form.back(station), depth)
}

fn Cutter.back_line(self, from: F64, to: F64) -> List<Point> {
  trace_line(from, to, @fineness, station => @form.back(station))
}

fn Cutter.front_line(self, from: F64, to: F64) -> List<Point> {
  trace_line(from, to, @fineness, station => @form.front(station))
}

fn Cutter.band(self, from: F64, to: F64) -> List<Point> {
  @front_line(from, to) + @back_line(to, from)
}

// An oval whose long axis joins two points.
fn Cutter.oval(self, from: Point, to: Point, width: F64) -> List<Point> {
  half = (to - from) / 2.0
  bulge = at(-half.y, half.x) * (width / 2.0 / half.length())
  trace_line(0.0, 2.0, @fineness + 1, half_turns => {
    angle = half_turns * math.pi
    from + half + half * angle.cos() + bulge * angle.sin()
  })
}

fn Cutter.closed_upper(self) -> List<Piece> {
  mouth = @oval(@form.front(@throat), @form.back(@top), 5.0)
  collar = trace_line(@throat, @top, @fineness, station => @edge(station))
  body = @front_line(tip_station, @throat)
    + collar
    + @back_line(@top, seat_station)
    + @back_line(seat_station, tip_station)

  var cut = [piece(:lining, mouth)].list()
  if @throat < @top { cut.push(piece(:lining, collar)) }
  cut.push(piece(:leather, body))
  if @pair.height >= 5 { cut.push(piece(:trim, @band(@top - 0.13, @top))) }
  cut.push(
    piece(:shine, trace_line(0.25, min(@throat, 1.5) - 0.12, @fineness, s => @inside(s, 0.22)))
  )
  cut + @cutouts() + @laces()
}

// Holes grow from punched dots to long slits, until the next step would leave only straps.
fn Cutter.cutouts(self) -> List<Piece> {
  if @pair.openness == 0 { return [] }
  reach = 0.075 * F64(@pair.openness) - 0.025
  stations = [0.55, 0.85, 1.17, 1.45, 1.75, 2.15, 2.65, 3.08, 3.28, 3.48, 3.68]
  stations.filter(station => station < @top - 0.18).map(station => {
    (from, to) = (@inside(station, 0.5 - reach), @inside(station, 0.5 + reach))
    piece(:lining, @oval(from, to, 1.8 + 0.6 * F64(@pair.openness)))
  })
}

fn Cutter.laces(self) -> List<Piece> {
  if @pair.openness > 2 or @pair.heel > 5 or @pair.height > 6 { return [] }
  stations = [1.05, 1.3, 1.55, 1.82, 2.6, 3.1, 3.26, 3.42]
  stations.filter(station => station < @throat - 0.1).map(station => {
    edge = @form.front(station)
    inward = @form.back(station) - edge
    piece(:lace, [edge, edge + inward * (6.0 / inward.length())])
  })
}

fn Cutter.sandal(self) -> List<Piece> {
  // The footbed is seen from a little above, so that an open toe still shows its shape.
  bed = trace_line(
    tip_station,
    ball_station,
    @fineness,
    s => @form.back(s).toward(@form.front(s), 0.36),
  ) + trace_line(ball_station, 1.9, @fineness, station => @form.back(station) + at(0.0, 5.0))
  var cut = [piece(:insole, bed + @back_line(seat_station, tip_station))].list()
  if @pair.height >= 2 { cut.append(@stays()) }
  cut + @straps().map(outline => piece(:leather, outline))
}

// There's one more strap for each step of height.
fn Cutter.straps(self) -> List<List<Point>> {
  width = 0.23 - 0.047 * F64(@pair.openness - strappy)
  var straps = [@band(0.68 - width, 0.68), @band(1.08 - width, 1.08)].list()
  if @pair.height >= 1 { straps.push(@band(1.55 - width, 1.55)) }
  if @pair.height == 1 { straps.push(@slingback(0.05 + 0.4 * width)) }
  for height in 2..=@pair.height {
    top = top_station(height)
    straps.push(@band(top - width * (if top < ankle_station { 1.2 } else { 0.55 }), top))
  }

  straps
}

// A high heel stands taller than the strap over the instep. So until there are stays, another runs
// from that one round the back of the foot, or the first step of height wouldn't show. It
// reaches as high as a closed shoe of the same height does.
fn Cutter.slingback(self, width: F64) -> List<Point> {
  (front, back) = (@form.front(1.5), @form.back(1.5))
  [front.toward(back, 0.2), front.toward(back, 0.2 + width)] + @back_line(@top - width * 0.8, @top)
}

// The strips up the back and the front that the straps are sewn to.
fn Cutter.stays(self) -> List<Piece> {
  width = 8.5 - 1.7 * F64(@pair.openness - strappy)
  back = @back_line(seat_station, @top)
  front = @front_line(0.6, @top)
  [
    piece(:trim, back + back.reversed().map(spot => spot + at(width, -1.0))),
    piece(:trim, front + front.reversed().map(spot => spot + at(-2.2, -1.8))),
  ]
}

fn Cutter.underside(self) -> List<Piece> {
  material: Material = if @pair.sole < 5 {
    :hide
  } else if @pair.openness >= 4 {
    :cork
  } else {
    :rubber
  }

  is_one_piece = @pair.heel == 0 or material == :cork
  bed = @back_line(tip_station, seat_station)
  nose = [
    at(@form.tip.x - 9.0, 0.0),
    at(@form.tip.x - 0.5, 1.2 + 0.8 * share_of(@pair.toe)),
    @form.tip + at(0.8, 0.0),
  ]
  if is_one_piece {
    corner = at(@form.seat.x + 0.5 * F64(@pair.heel), 0.0)
    return [piece(material, bed + [corner] + nose)]
  }

  arch = trace_line(seat_station, ball_station, @fineness, station => @under(station))
  [
    piece(if @pair.heel >= 6 { :trim } else { material }, @heel()),
    piece(material, bed + arch + nose),
  ]
}

// The bottom of the sole, which a high heel thins out behind the ball of the foot.
fn Cutter.under(self, station: F64) -> Point {
  thinning = share_of(@pair.heel) * min(1.0, (station - ball_station) * 2.5)
  thickness = @form.ball.y + (2.2 - @form.ball.y) * thinning
  @form.back(station) - at(0.0, thickness)
}

// A heel slims to a spike as it rises, the more so on a sharp, thin-soled shoe.
fn Cutter.heel(self) -> List<Point> {
  slimness =
    share_of(@pair.heel) * (0.7 + 0.3 * share_of(@pair.toe)) * (1.0 - 0.4 * share_of(@pair.sole))
  (back, breast) = (@form.seat, @form.back(1.66))
  heel_back = at(back.x + 1.0 + 4.0 * slimness, 0.0)
  heel_front = heel_back + at(2.2 + 17.0 * (1.0 - slimness), 0.0)
  behind = curve(back, back.toward(heel_back, 0.3), at(heel_back.x, back.y * 0.6), heel_back)
  ahead =
    curve(heel_front, at(heel_front.x, breast.y * 0.6), at(heel_front.x, breast.y * 0.9), breast)
  trace_line(0.0, 1.0, @fineness, share => behind.point(share))
    + trace_line(0.0, 1.0, @fineness, share => ahead.point(share))
}
