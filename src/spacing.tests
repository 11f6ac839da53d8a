import random

const degree_m = 111_194.926_644_559

fn at(north_m: F64, east_m: F64 = 0.0) -> Location {
  Location { latitude: north_m / degree_m, longitude: east_m / degree_m }
}

// Starts, targets and places are all in meters along a meridian, and the radius is 30 m.
fn moved(moves: [(Int, Int?)]) -> List<Int> {
  along = moves.map(((start, target)) => {
    Move { start: at(F64(start)), target: target.map(meters => at(F64(meters))) }
  })

  move_apart(along, 30).map(place => {
    (place.latitude * degree_m).round().to_int() else panic("it's a number")
  })
}

test "places move to targets that are apart, even near where another started" {
  expect moved([]) == []
  expect moved([(0, 10), (35, 45), (80, none)]) == [10, 45, 80]
}

test "a place stays if its target is at most the radius from another place" {
  expect moved([(0, 10), (41, none)]) == [10, 41]
  expect moved([(0, 10), (40, none)]) == [0, 40]
}

test "of two places whose targets clash the later stays, and both do only if they have to" {
  expect moved([(0, 10), (45, 35)]) == [10, 45]
  expect moved([(45, 35), (0, 10)]) == [35, 0]
  expect moved([(0, 20), (45, 35)]) == [0, 35]
  expect moved([(0, 20), (45, 25)]) == [0, 45]
}

test "a place that stays can hold back a whole street" {
  street = List.filled_by(1000, number => (35 * number, some(35 * number + 10)))
  moves = each(street, street.reversed()) + [(35_000, none)]
  expect moved(moves) == moves.map(move => move.0)
}

fn is_clear(location: Location, places: [Location], number: Int) -> Bool {
  every other, place in places { other == number or place.meters_to(location) > 30.0 }
}

test "crowded places end up apart, and only stay if another is in the way" (seed: Int) {
  var rng = random.new(seed), moves = List<Move>()
  for _ in 0..rng.below(100) {
    (north, east) = (250.0 * rng.float(), 250.0 * rng.float())
    target = at(north + 40.0 * rng.float() - 20.0, east + 40.0 * rng.float() - 20.0)
    move = Move { start: at(north, east), target: if rng.below(4) == 0 { none } else { target } }
    if moves.all(other => other.start.meters_to(move.start) > 30.0) { moves.push(move) }
  }

  places = move_apart(moves, 30)
  for number, move in moves {
    expect is_clear(places[number], places, number)
    target = move.target else move.start
    expect places[number] == if is_clear(target, places, number) { target } else { move.start }
  }
}
