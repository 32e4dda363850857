// Solves equations in which each unknown is tied only to its near neighbors, in linear time.

// A bend ties together three beads, each of which moves in three directions.
pub const band = 9

// A symmetric, positive definite matrix, and the right-hand side that goes with it. Each row keeps
// `band` entries, starting from the diagonal.
pub type Equations { entries: List<F64>, sides: List<F64> }

pub fn Equations.new(size: Int) -> Equations {
  Equations { entries: List.filled(size * band, 0.0), sides: List.filled(size, 0.0) }
}

// Asks for one unknown to be near `value`. Every unknown needs a pull with a positive weight.
pub fn Equations.pull(edit self, unknown: Int, value: F64, weight: F64) {
  @entries[unknown * band] += weight
  @sides[unknown] += weight * value
}

// Asks for a sum to be near zero: that of the unknowns from `first` on, each times its factor.
pub fn Equations.resist(edit self, first: Int, factors: [F64], weight: F64) {
  require factors.size <= band

  for row, factor in factors {
    start = (first + row) * band
    for offset, other in factors[row..] { @entries[start + offset] += weight * factor * other }
  }
}

// Returns the unknowns that best meet all that was asked, by least squares.
pub fn Equations.solve(take self) -> List<F64> {
  size = @sides.size
  for row in 0..size {
    for offset in 1..min(band, size - row) { @eliminate(row, offset) }
  }

  for row in reverse 0..size {
    var side = @sides[row]
    for offset in 1..min(band, size - row) {
      side -= @entries[row * band + offset] * @sides[row + offset]
    }

    @sides[row] = side / @entries[row * band]
  }

  take @sides
}

// Takes a row's unknown out of the equation that's `offset` rows below it.
fn Equations.eliminate(edit self, row: Int, offset: Int) {
  source = row * band + offset
  target = (row + offset) * band
  ratio = @entries[source] / @entries[row * band]
  for column in 0..band - offset {
    @entries[target + column] -= ratio * @entries[source + column]
  }

  @sides[row + offset] -= ratio * @sides[row]
}

test "three unknowns that resist a bend meet their pulls halfway" {
  var equations = Equations(3)
  for unknown, value in [0.0, 7.0, 0.0] { equations.pull(unknown, value, 1.0) }
  equations.resist(0, [1.0, -2.0, 1.0], 1.0)
  expect equations.solve().map(value => value.round_to(9)) == [2.0, 3.0, 2.0]
}
