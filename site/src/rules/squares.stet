// Files each dab's index under the square of the cake that it lies in, so that the heap can find
// its neighbors. The physics has a grid too, but that's allowed to be out of date, and this isn't.
import ./dab { Spot }
import ./space { cake_radius }

// No two dabs overlap if they're further apart than this. A square is a little wider.
pub const furthest_reach = 5.5
const squares_across = 32
const square_size = 2.0 * cake_radius / F64(squares_across)

// Room for this many neighbors saves growing their list.
const usual_crowd = 512

type Line = Int where 0 <= it < squares_across

pub type Squares { lists: List<List<Int>> = List.filled(squares_across * squares_across, []) }
  claim @lists.size == squares_across * squares_across

pub fn Squares.new() -> Squares { Squares {} }

pub spec fn Squares.has(self, index: Int, spot: Spot) -> Bool { @lists[square_of(spot)].has(index) }

pub fn Squares.add(edit self, index: Int, spot: Spot) {
  claim @has(index, spot)
  claim every other: Int {
    every at: Spot {
      if (old self).has(other, at) { @has(other, at) }
    }
  }

  @lists[square_of(spot)].push(index)
}

pub fn Squares.move(edit self, index: Int, from: Spot, to: Spot) {
  claim if (old self).has(index, from) { @has(index, to) }
  claim every other: Int {
    every at: Spot {
      if other != index and (old self).has(other, at) { @has(other, at) }
    }
  }

  if square_of(from) == square_of(to) { return }
  @lists[square_of(from)].retain(other => other != index)
  @add(index, to)
}

pub spec fn are_close(a: F64, b: F64) -> Bool {
  a - b <= furthest_reach and b - a <= furthest_reach
}

pub spec fn are_near(a: Spot, b: Spot) -> Bool { are_close(a.x, b.x) and are_close(a.y, b.y) }

// Every index that's filed near a spot, and some others.
pub fn Squares.near(self, spot: Spot) -> List<Int> {
  claim every index: Int {
    every at: Spot {
      if @has(index, at) and are_near(spot, at) { result.has(index) }
    }
  }

  found = @around(line_of(spot.x), line_of(spot.y))

  // A spot that's near is in one of those nine squares.
  prove every at: Spot {
    if are_near(spot, at) { @is_among(line_of(at.x), line_of(at.y), found) }
  } by {
    lines_are_adjacent(spot.x, at.x)
    lines_are_adjacent(spot.y, at.y)
  }

  found
}

spec fn Squares.is_among(self, column: Int, row: Int, found: [Int]) -> Bool {
  if 0 <= column < squares_across and 0 <= row < squares_across {
    every index in @lists[row * squares_across + column] { found.has(index) }
  }
}

// The indexes in one square, and in the eight around it.
fn Squares.around(self, column: Line, row: Line) -> List<Int> {
  claim every y in row - 1..=row + 1 {
    every x in column - 1..=column + 1 { @is_among(x, y, result) }
  }

  var found = List<Int>()
  found.reserve(usual_crowd)
  for y in max(row - 1, 0)..min(row + 2, squares_across) {
    for x in max(column - 1, 0)..min(column + 2, squares_across) {
      found.extend(@lists[y * squares_across + x])
    }
  }

  found
}

fn square_of(spot: Spot) -> Int { line_of(spot.y) * squares_across + line_of(spot.x) }

fn line_of(coordinate: F64) -> Line {
  ((coordinate + cake_radius) / square_size).to_int_clamped(0, squares_across - 1)
}

proof fn lines_are_adjacent(a: F64, b: F64) {
  require a.abs() <= 1e9, b.abs() <= 1e9, are_close(a, b)

  claim (line_of(a) - line_of(b)).abs() <= 1
}
