// Moves places to their targets, without letting any two come within the radius of each other.

import ./location { Location }
import ./places { Places }

// A place with no target stays at its start.
pub data Move { start: Location, target: Location? }

// Returns where each place ends up, which is at its target unless another is in the way. The starts
// have to be over the radius apart. Of two places that clash, the later gives way first.
pub fn move_apart(moves: [Move], radius_m: Int) -> List<Location> {
  // They all move at once, since each of two places may only have room once the other has gone.
  var layout = Layout.all_moved(moves, radius_m)
  layout.send_back_crowded()

  // A place may have given way to one that was then sent back itself.
  layout.move_where_clear()
  List.filled_by(moves.size, number => layout.place(number))
}

// Each of these has an entry for every place, by its number.
type Layout { moves: List<Move>, has_moved: List<Bool>, starts: Places, targets: Places }

fn Layout.all_moved(moves: [Move], radius_m: Int) -> Layout {
  var starts = Places.new(radius_m), targets = Places.new(radius_m)
  for move in moves {
    starts.add(move.start)
    targets.add(move.target else move.start)
  }

  Layout { moves, has_moved: moves.map(move => move.target is not none), starts, targets }
}

fn Layout.place(self, number: Size) -> Location {
  move = @moves[number]
  if @has_moved[number] and move.target is some(target) { target } else { move.start }
}

fn Layout.send_back_crowded(edit self) {
  var unchecked = Heap.of(@numbers(), is_later)
  while unchecked.pop(is_later) is some(number) {
    if not @has_moved[number] or @has_clear_target(number) { continue }
    @has_moved[number] = false
    for other in @targets.near(@moves[number].start) { unchecked.push(other, is_later) }
  }
}

fn Layout.move_where_clear(edit self) {
  var unchecked = Heap.of(@numbers(), is_earlier)
  while unchecked.pop(is_earlier) is some(number) {
    if @has_moved[number] or not @has_clear_target(number) { continue }
    @has_moved[number] = true
    for other in @targets.near(@moves[number].start) { unchecked.push(other, is_earlier) }
  }
}

// Whether it has a target, and no other place is now within the radius of that.
fn Layout.has_clear_target(self, number: Size) -> Bool {
  target = @moves[number].target else return false
  @starts.near(target).all(other => other == number or @has_moved[other])
    and @targets.near(target).all(other => other == number or not @has_moved[other])
}

fn Layout.numbers(self) -> List<Size> { List.filled_by(@moves.size, number => number) }

fn is_earlier(one: Size, other: Size) -> Bool { one < other }

fn is_later(one: Size, other: Size) -> Bool { one > other }
