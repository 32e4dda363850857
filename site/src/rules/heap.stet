// The icing that has been laid down, and the rule that new icing lands on top of it.
import ./dab { Dab, Length }
import ./landing
import ./squares { Squares }
import ./thread { widest_radius }

// The dabs are in the order in which they landed.
pub type Heap { pub readonly dabs: List<Dab> = [], squares: Squares = Squares() }
  // No dab is ever lower than an older one that it overlaps, however they've slumped.
  claim every later, dab in @dabs {
    every earlier in 0..later { dab.is_clear_of(@dabs[earlier]) }
  }
  // A rope is named for its first dab, so the next index is a name that no rope has yet.
  claim every i, dab in @dabs { dab.place.rope <= i }
  // No dab is in the cake. However flat it gets, its middle stays above the cake's top.
  claim every dab in @dabs { dab.radius <= dab.thickness <= dab.top }
  claim every i, dab in @dabs { dab.radius <= widest_radius and @squares.has(i, dab.spot) }

// Only the dabs are written. Testing every pair of them as they're read would be too slow.
pub Heap is StandIn {
  fn stand_in(self) -> List<Dab> { copy @dabs }
  fn from_stand_in(take dabs: List<Dab>) -> Heap? { Heap.of(dabs) }
}

pub fn Heap.new() -> Heap { Heap {} }

// Puts dabs back just as they were. Returns none if they break one of the heap's rules.
pub fn Heap.of(dabs: [Dab]) -> Heap? {
  claim if result is some(heap) { identical(heap.dabs, dabs) }
  claim (result is not none) == every i, dab in dabs { may_follow(dab, dabs[..i]) }

  var heap = Heap()
  for i, dab in dabs {
    invariant identical(heap.dabs, dabs[..i])

    if not heap.put_back(dab) { return none }
  }

  heap
}

spec fn may_follow(dab: Dab, older: [Dab]) -> Bool {
  dab.place.rope <= older.size
    and dab.radius <= widest_radius
    and dab.radius <= dab.thickness <= dab.top
    and every other in older { dab.is_clear_of(other) }
}

fn Heap.put_back(edit self, dab: Dab) -> Bool {
  claim result == may_follow(dab, old @dabs)
  claim if result { identical(@dabs, old @dabs + [dab]) }

  if dab.place.rope > @dabs.size or dab.radius > widest_radius { return false }
  if dab.radius > dab.thickness or dab.thickness > dab.top { return false }
  neighbors = @squares.near(dab.spot)

  // No dab that matters is left out.
  prove every i, other in @dabs {
    if dab.overlap(other) > 0.0 { neighbors.has(i) }
  } by {
    overlaps_are_near(dab, other)
  }

  if neighbors.any(i => dab.top < @dabs[i].top and dab.overlap(@dabs[i]) > 0.0) { return false }
  @squares.add(@dabs.size, dab.spot)
  @dabs.push(dab)
  true
}

pub spec fn Heap.units(self) -> Int { @dabs.sum(dab => dab.units) }

pub spec fn Heap.loose_ends(self) -> Int { @dabs.count(dab => dab.place.previous is none) }

// Lays a dab on top of whatever is under it. A rope can bridge a small hollow, so a dab that
// arrives a little higher than that stays where it is. Returns the height of its top.
pub fn Heap.land(edit self, dab: Dab) -> ignorable Length {
  proved require dab.place.rope <= @dabs.size
  proved require dab.radius <= dab.thickness and dab.radius <= widest_radius

  claim identical(@dabs, old @dabs + [Dab { ..dab, top: result }])
  claim every other in old @dabs { result >= dab.top_on(other) }

  // It's never in the cake, and never lower than icing that it overlaps.
  claim result >= dab.thickness
  claim every other in old @dabs {
    if dab.overlap(other) > 0.0 { result >= other.top }
  }

  // Nor does it hang in the air.
  claim result == (old self).resting_top(dab) or result <= (old self).resting_top(dab) + dab.radius
  claim landing.is_held_up(Dab { ..dab, top: result }, old @dabs)

  rest = @resting_top(dab)
  bridge = min(dab.top, rest + dab.radius)
  top: Length = if bridge > rest { bridge } else { rest }
  @squares.add(@dabs.size, dab.spot)
  @dabs.push(Dab { ..dab, top })
  top
}

// Gives a dab a new shape as it slumps, or as much of that shape as the rules allow.
pub fn Heap.settle(edit self, index: Int, shape: Dab) {
  claim @units() == old @units() and @loose_ends() == old @loose_ends()
  claim @dabs.size == old @dabs.size
  claim every i, other in old @dabs { i == index or identical(@dabs[i], other) }
  claim @dabs[index].is_slumped_from(old @dabs[index])
  claim if shape.is_slumped_from(old @dabs[index]) and (old self).has_room_for(index, shape) {
    identical(@dabs[index], shape)
  }

  was = @dabs[index]
  wanted = was.slumped_toward(shape)

  // A dab that can't creep any further can still sink.
  dab = @fitted(index, wanted)
    else @fitted(index, Dab { ..wanted, spot: was.spot })
    else panic("a dab always has room where it lies")
  @squares.move(index, was.spot, dab.spot)
  @dabs[index] = dab
}

// In this shape, the dab at `index` would be under no older dab, and over no newer one.
pub spec fn Heap.has_room_for(self, index: Int, shape: Dab) -> Bool {
  every i, other in @dabs {
    if i < index { shape.is_clear_of(other) } else { i == index or other.is_clear_of(shape) }
  }
}

// Stops a sinking dab at the older ones that are under it. Returns none if it has crept into the
// side of older icing, or over newer icing.
fn Heap.fitted(self, index: Int, shape: Dab) -> Dab? {
  proved require shape.radius <= widest_radius

  claim if result is some(dab) {
    identical(dab, Dab { ..shape, top: dab.top })
      and shape.top <= dab.top <= @dabs[index].top
      and @has_room_for(index, dab)
  }

  claim if @has_room_for(index, shape) and shape.top <= @dabs[index].top {
    identical(result, some(shape))
  }

  neighbors = @squares.near(shape.spot)

  // No dab that matters is left out.
  prove every i, other in @dabs {
    if shape.overlap(other) > 0.0 or other.overlap(shape) > 0.0 { neighbors.has(i) }
  } by {
    overlaps_are_near(shape, other)
  }

  var lowest = shape.top, highest = @dabs[index].top
  for at, near in neighbors {
    invariant lowest >= shape.top and highest <= @dabs[index].top
    invariant every i, other in @dabs {
      if neighbors[..at].has(i) and i < index and shape.overlap(other) > 0.0 { lowest >= other.top }
    }

    invariant every i, other in @dabs {
      if neighbors[..at].has(i) and i > index and other.overlap(shape) > 0.0 {
        highest <= other.top
      }
    }

    other = @dabs[near]
    if near < index {
      if other.top > lowest and shape.overlap(other) > 0.0 { lowest = other.top }
    } else if near > index {
      if other.top < highest and other.overlap(shape) > 0.0 { highest = other.top }
    }
  }

  if lowest <= highest { Dab { ..shape, top: lowest } } else { none }
}

// Where a dab's top would come to rest if it were lowered from above.
pub fn Heap.resting_top(self, dab: Dab) -> F64 {
  claim result >= dab.thickness
  claim every other in @dabs { result >= dab.top_on(other) }
  claim result == dab.thickness
    or any other in @dabs { dab.overlap(other) > 0.0 and result == dab.top_on(other) }

  var highest: F64 = dab.thickness
  for other in @dabs {
    top = dab.top_on(other)
    if top > highest { highest = top }
  }

  highest
}

proof fn overlaps_are_near(a: Dab, b: Dab) {
  require a.radius <= widest_radius, b.radius <= widest_radius

  claim if a.overlap(b) > 0.0 { squares.are_near(a.spot, b.spot) }

  prove if a.overlap(b) > 0.0 {
    (a.spot.x - b.spot.x).abs() <= 5.45 and (a.spot.y - b.spot.y).abs() <= 5.45
  }
}
