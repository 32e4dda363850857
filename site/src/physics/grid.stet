// Finds the dabs near a spot without looking through the whole heap.
import ./field { Field }
import ../rules/dab { Dab, firm_share }
import ../rules/heap { Heap }
import ../rules/space { Vec2, cake_radius }

const cells_across = 46
const cell_size = 2.0 * cake_radius / F64(cells_across)

data Cell { dabs: List<Int> = [], peak: F64 = 0.0, units: Int = 0, warmth: F64 = 0.0 }

pub type Grid {
  cells: List<Cell> = List.filled(cells_across * cells_across, Cell {}),
  widest_radius: F64 = 0.0,
}

pub fn Grid.new() -> Grid { Grid {} }

pub fn Grid.add(edit self, index: Int, dab: Dab) {
  edit cell = @cells[cell_of(dab.spot.y) * cells_across + cell_of(dab.spot.x)]
  cell.dabs.push(index)
  cell.peak = max(cell.peak, dab.top)
  cell.units += dab.units
  cell.warmth += dab.paste.warmth
  @widest_radius = max(@widest_radius, dab.radius)
}

// Starts again, once the dabs have moved.
pub fn Grid.rebuild(edit self, heap: Heap) {
  for edit cell in @cells {
    cell.dabs.clear()
    (cell.peak, cell.units, cell.warmth) = (0.0, 0, 0.0)
  }

  for i, dab in heap.dabs { @add(i, dab) }
}

// How deep the icing would be if it were smoothed over. Read it at a `cell_point`.
pub fn Grid.depths(self) -> Field {
  @field_of(8, cell => F64(cell.units) / (cell_size * cell_size))
}

// This is zero wherever there's no warm icing near.
pub fn Grid.warmths(self) -> Field { @field_of(2, cell => cell.warmth) }

fn Grid.field_of(self, passes: Int, value_of: fn(Cell) -> F64) -> Field {
  Field.blurred(cells_across, cells_across, passes, (column, row) => {
    value_of(@cells[row * cells_across + column])
  })
}

pub fn cell_point(spot: Vec2) -> Vec2 { spot.map(along => (along + cake_radius) / cell_size - 0.5) }

// If a dab has come down as far as the icing under it, or further, this gives the direction that
// leads away from that icing. It only decides when a dab lands, and the heap decides where.
pub fn Grid.way_out(self, heap: Heap, dab: Dab) -> Vec2? {
  var away: Vec2? = none
  @visit(dab.spot, @reach_of(dab), dab.top - dab.thickness, index => {
    other = heap.dabs[index]
    if dab.top <= dab.top_on(other) { away = (away else Vec2.zero()) + dab.spot - other.spot }
  })

  away?.normalize_or_zero()
}

// How far a dab would have to rise to be on top of all that it overlaps.
pub fn Grid.depth_of(self, heap: Heap, dab: Dab) -> F64 {
  var depth = 0.0
  @visit(dab.spot, @reach_of(dab), dab.top - dab.thickness, index => {
    depth = max(depth, dab.top_on(heap.dabs[index]) - dab.top)
  })

  depth
}

// The height of the tallest icing in the cells that are within `reach` of a spot.
pub fn Grid.peak_near(self, spot: Vec2, reach: F64) -> F64 {
  var peak = 0.0
  for row in cell_of(spot.y - reach)..=cell_of(spot.y + reach) {
    for column in cell_of(spot.x - reach)..=cell_of(spot.x + reach) {
      peak = max(peak, @cells[row * cells_across + column].peak)
    }
  }

  peak
}

// How far away another dab can be and still overlap this one.
pub fn Grid.reach_of(self, dab: Dab) -> F64 { (dab.radius + @widest_radius) * firm_share }

// Visits every dab within `reach` of a spot whose top is at least `lowest`, and some others.
pub fn Grid.visit(self, spot: Vec2, reach: F64, lowest: F64, each: fn(Int)) {
  for row in cell_of(spot.y - reach)..=cell_of(spot.y + reach) {
    for column in cell_of(spot.x - reach)..=cell_of(spot.x + reach) {
      cell = @cells[row * cells_across + column]
      if cell.peak < lowest { continue }
      for index in cell.dabs { each(index) }
    }
  }
}

fn cell_of(coordinate: F64) -> Int {
  ((coordinate + cake_radius) / cell_size).to_int_clamped(0, cells_across - 1)
}
