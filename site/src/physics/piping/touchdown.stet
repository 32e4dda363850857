// Which beads land, and how they find room to.
part of piping

// A bead that has to land against a wall looks for room in this many directions.
const ways_aside = 12

// A bead moves by less than 15 mm, sideways or up, in the step in which it lands. These leave room
// for the 1.9 mm that it may have moved already, and the second for a hop too.
const furthest_aside = 13.0
const highest_climb = 8.0

// Icing sticks to what it touches. Any of the same piece that's still hanging below comes down
// first.
fn Piping.land_what_touches(edit self) {
  while @first_touching() is some(index) {
    lowest = @icing.thread.beads[..index + 1].find_last_where(bead => bead.link is not :joined)
      else panic("the first bead has nothing to be joined to")
    for _ in lowest..=index {
      if not @make_room(lowest) { return }
      @land(lowest)
    }
  }
}

fn Piping.first_touching(self) -> Int? {
  claim if result is some(index) { index < @icing.thread.beads.size - beads_in_nozzle }

  dabs = @icing.dabs_to_come()
  dabs[..max(dabs.size - beads_in_nozzle, 0)].find_where(dab => {
    is_on_cake = dab.top <= dab.thickness
    is_on_cake or (@grid.way_out(@icing.heap, dab) is not none and @out_of_wall(dab) is none)
  })
}

// When thread that hangs down a tower lands, each bead is under those that landed before it. Going
// on top of them would turn the thread into a spike, so it moves aside, if that's a shorter way.
// Deep among towers, that can be too far for one step. It then only slides toward the room, and
// this returns false, since it can't land yet.
fn Piping.make_room(edit self, index: Int) -> Bool {
  Bead { position, velocity, .. } = copy @icing.thread.beads[index]
  (room, distance) = @find_room(index)
  is_in_reach = distance <= furthest_aside
  to = if is_in_reach { room } else { position.mix(room, furthest_aside / distance) }
  @icing.move(index, Motion { position: to, velocity })
  is_in_reach
}

// Returns the place with the shortest way to land, aside and then up, and how far aside that is.
fn Piping.find_room(self, index: Int) -> (Vec3, F64) {
  position = @icing.thread.beads[index].position
  var best = position, best_distance = 0.0, distance = 1.0
  var shortest_way = @climb_at(index, position)
  while distance < shortest_way {
    for way in 0..ways_aside {
      aside = turned(vec2(distance, 0.0), tau * F64(way) / F64(ways_aside))
      tried = above(limited(position.xy() + aside, bead_range), position.z)
      length = distance + @climb_at(index, tried)
      if length < shortest_way {
        (best, best_distance, shortest_way) = (tried, distance, length)
      }
    }

    distance += 1.0
  }

  (best, best_distance)
}

// How much more than a hop it would take for a bead to land on top of what's at a position. A climb
// that's too high counts as longer than any way across the cake.
fn Piping.climb_at(self, index: Int, position: Vec3) -> F64 {
  climb = max(@grid.depth_of(@icing.heap, @icing.dab_at(index, position)) - highest_step, 0.0)
  if climb > highest_climb { climb + 2.0 * cake_radius } else { climb }
}

fn Piping.land(edit self, index: Int) {
  proved require index < @icing.thread.beads.size - beads_in_nozzle

  claim @icing.thread.beads.size == old @icing.thread.beads.size - 1

  @icing.land(index)
  newest = @icing.heap.dabs.size - 1
  @grid.add(newest, @icing.heap.dabs[newest])
}
