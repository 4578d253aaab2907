// A last is the wooden foot that a shoemaker builds a shoe on. This one is seen from the side, with
// its toe to the right and y pointing up from the shelf.
//
// Two rails run from the tip of the toe to the knee. The back one goes under the foot and up behind
// the heel, and the front one goes over the instep and up the shin. A *station* is a position along
// both, so any two stations mark out a band round the foot.
import ./point { Point, at }
import ./shoe { Level, Shoe, top_level }

pub const tip_station = 0.0
pub const ball_station = 1.0
pub const seat_station = 2.0
pub const ankle_station = 3.0

// No shoe is longer or taller than these. Each is centered on the origin.
pub const longest = 100.0
pub const tallest = 120.0

// A cubic Bézier curve.
pub data Curve { from: Point, leaving: Point, arriving: Point, to: Point }

pub fn curve(from: Point, leaving: Point, arriving: Point, to: Point) -> Curve {
  Curve { from, leaving, arriving, to }
}

pub fn Curve.point(self, share: F64) -> Point {
  rest = 1.0 - share
  (a, b, c, d) = (
    rest * rest * rest,
    3.0 * rest * rest * share,
    3.0 * rest * share * share,
    share * share * share,
  )
  at(
    @from.x * a + @leaving.x * b + @arriving.x * c + @to.x * d,
    @from.y * a + @leaving.y * b + @arriving.y * c + @to.y * d,
  )
}

// A level as a share of the highest.
pub fn share_of(level: Level) -> F64 { F64(level) / F64(top_level) }

// Each rail has a curve for the toe, the instep, the heel and the leg.
pub type Last {
  pub readonly tip: Point,
  pub readonly ball: Point,
  pub readonly seat: Point,
  back_rail: List<Curve>,
  front_rail: List<Curve>,
}

pub fn Last.new(pair: Shoe) -> Last {
  lift = 3.2 * F64(pair.heel)
  thickness = 2.0 + 1.3 * F64(pair.sole)
  arch_length = 52.0 - 0.4 * lift
  toe_length = 25.0 + 2.1 * F64(pair.toe)
  seat = at(-(arch_length + toe_length) / 2.0, thickness + lift)
  ball = at(seat.x + arch_length, thickness)
  tip = ball + at(toe_length, 2.0)
  Last {
    tip,
    ball,
    seat,
    back_rail: back_rail(tip, ball, seat),
    front_rail: front_rail(tip, ball, seat, 1.0 - share_of(pair.toe)),
  }
}

fn back_rail(tip: Point, ball: Point, seat: Point) -> List<Curve> {
  lift = seat.y - ball.y
  ankle = seat + at(3.0 + 0.1 * lift, 27.0)
  [
    curve(tip, tip + at(-8.0, -2.0), ball + at(10.0, 0.0), ball),
    curve(ball, ball + at(-17.0, 0.0), seat + at(22.0, -0.14 * lift), seat),
    curve(seat, seat + at(-6.0, 8.0), ankle + at(0.0, -10.0), ankle),
    curve(ankle, ankle + at(0.0, 13.0), ankle + at(-8.0, 30.0), ankle + at(-6.0, 46.0)),
  ]
}

fn front_rail(tip: Point, ball: Point, seat: Point, roundness: F64) -> List<Curve> {
  lift = seat.y - ball.y
  vamp = ball + at(2.0, 15.5 + 3.5 * roundness)
  crook = seat + at(31.0, 24.0 - 0.28 * lift)
  ankle = seat + at(28.0 + 0.07 * lift, 29.0)
  nose = tip + at(-10.0 + 14.0 * roundness, 3.5 + 17.0 * roundness)
  [
    curve(tip, nose, vamp + at(11.0, -4.0 + 2.0 * roundness), vamp),
    curve(vamp, vamp + at(-8.0 + 0.1 * lift, 2.5), crook + at(4.0, -4.5 - 0.2 * lift), crook),
    curve(crook, crook.toward(ankle, 0.35), ankle + at(0.0, -2.0), ankle),
    curve(ankle, ankle + at(-1.0, 13.0), ankle + at(2.0, 30.0), ankle + at(3.0, 46.0)),
  ]
}

pub fn Last.back(self, station: F64) -> Point { along(@back_rail, station) }
pub fn Last.front(self, station: F64) -> Point { along(@front_rail, station) }

fn along(rail: [Curve], station: F64) -> Point {
  i = station.floor().to_int_clamped(0, rail.size - 1)
  rail[i].point(station - F64(i))
}

// Points along a line from one station to another, both included.
pub fn trace_line(
  from: F64,
  to: F64,
  points_per_station: Int,
  spot: fn(F64) -> Point,
) -> List<Point> {
  steps = max(1, ((to - from).abs() * F64(points_per_station)).ceil().to_int_clamped(0, 1000))
  List.filled_by(steps + 1, i => spot(from + (to - from) * F64(i) / F64(steps)))
}
