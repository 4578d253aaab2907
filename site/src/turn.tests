import ./helpers { numbered_wall, wishes }
import ./wall { Wall }

fn turn_of(who: Customer, wanted: Slot) -> Turn { Turn(who, Search(numbered_wall(), wanted)) }

test "each customer comes with their own patience, and their memory narrows the wall" {
  shelves = Frozen.of(Wall(wall.shop_seed))
  turns = List.filled_by(6, i => Turn(Customer.all[i], Search(shelves, wishes[i])))
  expect turns.map(it => it.points_left()) == [15, 14, 13, 12, 11, 10]
  expect turns.map(it => it.search.candidates([]).count(fits => fits))
    == [921, 1462, 964, 5005, 5876, 10_000]
}

test "a sale with the last point pays 10, and a refusal with it sends the customer away" {
  var served = turn_of(:rafael, 404)
  for place in 0..9 { _ = served.offer(place) }
  served.light_lamp()
  expect served.points_left() == 1 and not served.is_lamp_lit

  var refused = copy served
  expect served.offer(404) == some(Answer.bought) and served.pay() == 10 and not served.has_left()
  expect refused.offer(9) is some(:refused(_)) and refused.has_left()
  expect refused.offer(404) is none and refused.pay() == 0
}

// Place 0 is the wanted one, and few places make repeats likely.
type NearPlace = Int where 0 <= it <= 20
type Move = lamp | offer(NearPlace)

fn Turn.make(edit self, move: Move) {
  match move {
    :lamp => @light_lamp()
    :offer(place) => _ = @offer(place)
  }
}

// The rules of patience, the lamp and the pay, without the code that plays them.
data Model { points: Int, shown: List<Int> = [], is_lit: Bool = false, pay: Int = 0 }

fn Model.make(edit self, move: Move) {
  if @pay > 0 or @points == 0 { return }
  match move {
    :lamp => if not @is_lit and @points > 1 { (@is_lit, @points) = (true, @points - 1) }
    :offer(place) => if not @shown.has(place) {
      @shown.push(place)
      (@is_lit, @points) = (false, @points - 1)
      if place == 0 { @pay = 10 + 5 * @points }
    }
  }
}

test "patience, the lamp and the pay agree with a plain model" (who: Customer, moves: List<Move>) {
  var served = turn_of(who, 0), model = Model { points: 15 - Int(who) }

  // The moves that are added use up any patience that's left.
  for move in moves
      + List<Move>.filled_by(30, i => if i % 2 == 0 { :lamp } else { :offer(i / 2 + 1) }) {
    served.make(move)
    model.make(move)
    expect (served.points_left(), served.is_lamp_lit, served.pay())
      == (model.points, model.is_lit, model.pay)
  }

  expect served.is_over() and served.has_left() == (model.pay == 0)
}

fn Turn.after(self, moves: [Move]) -> Turn {
  var later = self
  for move in moves { later.make(move) }
  later
}

fn with_points_left(points: Int) -> Turn {
  turn_of(:rafael, 0).after(List<Move>.filled_by(10 - points, i => :offer(20 - i)))
}

// What one tab makes of the other's move, if each made one in the same instant.
fn collide(points: Int, own: Move, heard: Move) -> Turn {
  shared = with_points_left(points)
  shared.after([own]).merged_with(shared.after([heard]))
}

test "two moves in the same instant both count, unless they're the same or one is the sale" {
  expect collide(5, :offer(1), :offer(2)).points_left() == 3
  expect collide(5, :lamp, :offer(2)).points_left() == 3
  expect collide(5, :offer(1), :lamp).points_left() == 3
  expect collide(5, :offer(1), :offer(1)).points_left() == 4
  expect collide(5, :lamp, :lamp) == with_points_left(5).after([:lamp])
  for move in [Move.lamp, Move.offer(1), Move.offer(0)] {
    expect collide(5, move, :offer(0)).pay() == 30 and collide(5, :offer(0), move).pay() == 30
  }
}

test "if two tabs spend the last point at once, only one counts, and that's the sale if either is" {
  expect collide(1, :offer(1), :offer(2)) == with_points_left(1).after([:offer(2)])
  expect collide(1, :offer(0), :offer(2)).pay() == 10
  expect collide(1, :offer(2), :offer(0)).pay() == 10
  expect collide(2, :lamp, :offer(2)) == with_points_left(2).after([:offer(2)])
}

test "points that a sale missed come off its pay" {
  sold = with_points_left(10).after([:offer(0)])
  expect with_points_left(4).merged_with(sold).pay() == 25
  expect with_points_left(0).merged_with(sold).pay() == 10
}

test "two tabs that have drifted apart agree once each has heard the other" (
  shared: List<Move>,
  own: List<Move>,
  heard: List<Move>,
) {
  start = turn_of(:okafor, 0).after(shared)
  (first, second) = (start.after(own), start.after(heard))
  merged = first.merged_with(second)
  expect second.merged_with(merged) == merged
  expect merged.points_left() <= min(first.points_left(), second.points_left())
  expect Turn.resume(start.search.wall, :okafor, merged.notes()) == merged
}
