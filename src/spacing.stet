// Moves places to their targets, without letting any two come within the radius of each other.

import ./location { Location }
import ./places { Places, are_near }

// A place with no target stays at its start.
pub data Move { start: Location, target: Location? }

spec fn start_apart(moves: [Move], radius_m: Int) -> Bool {
  every later in 0..moves.size {
    every earlier in 0..later {
      not are_near(moves[later].start, moves[earlier].start, radius_m)
    }
  }
}

// Whether the location is over the radius from every place but the one with this number.
spec fn is_clear(location: Location, places: [Location], number: Int, radius_m: Int) -> Bool {
  every other, place in places { other == number or not are_near(location, place, radius_m) }
}

// Returns where each place ends up, which is at its target unless another is in the way. The starts
// have to be over the radius apart. Of two places that clash, the later gives way first.
pub fn move_apart(moves: [Move], radius_m: Int) -> List<Location> {
  proved require start_apart(moves, radius_m)
  claim result.size == moves.size
  claim every number, place in result { is_clear(place, result, number, radius_m) }
  claim every number, move in moves {
    match move.target {
      some(target) if is_clear(target, result, number, radius_m) =>
        identical(result[number], target)
      else => identical(result[number], move.start)
    }
  }

  // They all move at once, since each of two places may only have room once the other has gone.
  var layout = Layout.all_moved(moves, radius_m)
  layout.send_back_crowded()

  // A place may have given way to one that was then sent back itself.
  layout.move_where_clear()
  List.filled_by(moves.size, number => layout.place(number))
}

// Each of these has an entry for every place, by its number.
type Layout { moves: List<Move>, has_moved: List<Bool>, starts: Places, targets: Places }
  claim @has_moved.size == @moves.size and @starts.radius_m == @targets.radius_m
  claim @starts.locations.size == @moves.size and @targets.locations.size == @moves.size
  claim every number, move in @moves {
    identical(@starts.locations[number], move.start)
      and identical(@targets.locations[number], move.target else move.start)
      and (move.target is not none or not @has_moved[number])
  }

// Whether it has a target, and no other place is now within the radius of that.
spec fn Layout.has_room(self, number: Int) -> Bool {
  @moves[number].target is some(target) and every other in 0..@moves.size {
    other == number or not are_near(target, @place(other), @starts.radius_m)
  }
}

fn Layout.all_moved(moves: [Move], radius_m: Int) -> Layout {
  claim identical(result.moves, moves) and result.starts.radius_m == radius_m

  var starts = Places.new(radius_m), targets = Places.new(radius_m)
  for move in moves {
    starts.add(move.start)
    targets.add(move.target else move.start)
  }

  Layout { moves, has_moved: moves.map(move => move.target is not none), starts, targets }
}

fn Layout.place(self, number: Size) -> Location {
  require number < @moves.size

  move = @moves[number]
  if @has_moved[number] and move.target is some(target) { target } else { move.start }
}

fn Layout.send_back_crowded(edit self) {
  claim every number in 0..@moves.size {
    if @has_moved[number] { @has_room(number) }
  }

  var unchecked = Heap.of(@numbers(), is_later)
  while unchecked.pop(is_later) is some(number) {
    invariant every other in unchecked.items() { other < @moves.size }
    invariant every other in 0..@moves.size {
      if @has_moved[other] { @has_room(other) or unchecked.items().has(other) }
    }

    if not @has_moved[number] or @has_clear_target(number) { continue }
    push_all(edit unchecked, @switch(number), is_later)
  }
}

fn Layout.move_where_clear(edit self) {
  proved require every number in 0..@moves.size {
    if @has_moved[number] { @has_room(number) }
  }

  claim every number in 0..@moves.size { @has_moved[number] == @has_room(number) }

  var unchecked = Heap.of(@numbers(), is_earlier)
  while unchecked.pop(is_earlier) is some(number) {
    invariant every other in unchecked.items() { other < @moves.size }
    invariant every other in 0..@moves.size {
      if @has_moved[other] { @has_room(other) }
    }

    invariant every other in 0..@moves.size {
      if @has_room(other) { @has_moved[other] or unchecked.items().has(other) }
    }

    if @has_moved[number] or not @has_clear_target(number) { continue }
    push_all(edit unchecked, @switch(number), is_earlier)
  }
}

// Moves a place, or sends it back if it has moved. Returns those whose targets are near its start.
fn Layout.switch(edit self, number: Size) -> List<Size> {
  require number < @moves.size and @moves[number].target is not none
  claim every other in result { other < @moves.size }
  claim every other in 0..@moves.size {
    // Only they can gain room when it leaves, or lose it when it comes back.
    if @has_room(other) != (old self).has_room(other) and @has_room(other) == @has_moved[number] {
      result.has(other)
    }
  }

  @has_moved[number] = not @has_moved[number]
  @targets.near(@moves[number].start)
}

fn Layout.has_clear_target(self, number: Size) -> Bool {
  require number < @moves.size
  claim result == @has_room(number)

  target = @moves[number].target else return false
  @starts.near(target).all(other => other == number or @has_moved[other])
    and @targets.near(target).all(other => other == number or not @has_moved[other])
}

fn Layout.numbers(self) -> List<Size> { List.filled_by(@moves.size, number => number) }

fn push_all(edit heap: Heap<Size>, numbers: [Size], before: fn(Size, Size) -> Bool) {
  claim every number: Size {
    heap.items().has(number) == ((old heap).items().has(number) or numbers.has(number))
  }

  for number in numbers { heap.push(number, before) }
}

fn is_earlier(one: Size, other: Size) -> Bool { one < other }

fn is_later(one: Size, other: Size) -> Bool { one > other }
