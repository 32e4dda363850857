import ./controls/hands { Hands }
import ./controls/tour { Tour }
import ./physics/measures { buried_count, is_alike, is_free }
import ./physics/turntable { still }
import ./rules/paste { Paste }
import ./rules/space { vec2 }

test "the tour makes each pattern in turn, and then leaves the bag at rest" {
  set_time_limit(120s)
  var decorator = Hands(), show = Tour(), made = List<Pattern>()
  var studio = Studio(decorator.controls())
  while show.guide(edit decorator, 0.05) {
    if studio.advance(decorator.controls(), 0.05).activity is :making(found) { made.push(found) }
    decorator.tick(0.05)
  }

  // These are the patterns that lasted a second or more, in the order in which they first did.
  var lasting = List<Pattern>()
  for i in 20..made.size {
    if made[i - 20..i].all(found => found == made[i]) and not lasting.has(made[i]) {
      lasting.push(made[i])
    }
  }

  expect lasting == [:coils, :line, :waves, :loops, :rose, :tower]
  expect buried_count(studio.table.piping.icing.heap.dabs) == 0
  expect studio.advance(decorator.controls(), 0.05).activity == :resting
}

test "the bag runs out, and scraping fills it again" {
  set_time_limit(120s)
  var controls = Controls {
    height: 30.0,
    squeeze: 150.0,
    turns_a_minute: 18.0,
    aim: vec2(80.0, 0.0),
  }

  var studio = Studio(controls)

  // At 3.2 mL a second, the bag lasts just under 94 seconds.
  for second in 1..=100 {
    controls.aim.x = 80.0 - F64(second % 50)
    expect (studio.advance(controls, 1.0).activity == :empty) == (second >= 94)
  }

  expect studio.advance(controls, 0.0).tally.laid_down > 299_900
  studio.carry_out(:scrape(1))
  expect studio.advance(controls, 0.0) == Report { activity: :falling }
}

test "each scrape can be undone and switched back, in any order, until it's forgotten" {
  var studio = Studio(still), tallies = List<Tally>()
  for id in 0..3 {
    tallies.push(studio.advance(still, 0.6 + 0.2 * F64(id)).tally)
    studio.carry_out(:scrape(id))
  }

  expect 0 < tallies[0].laid_down < tallies[1].laid_down < tallies[2].laid_down
  studio.carry_out(:forget(1))
  for (undone, shown) in [(0, 0), (1, 0), (2, 2), (2, 0), (2, 2)] {
    studio.carry_out(:swap(undone))
    expect studio.advance(still, 0.0).tally == tallies[shown]
  }

  // The first Undo took a bare cake off the stand.
  studio.carry_out(:swap(0))
  expect studio.advance(still, 0.0).tally == Report {}.tally
}

const resting = Controls { ..still, squeeze: 0.0 }

test "a cake is brought back with its settings and the bag's place, unless it's bare or damaged" {
  beside = Controls { ..still, aim: vec2(30.0, -20.0) }
  var first = Studio(beside), second = Studio(still)
  expect second.bring_back(first.keepsake(Dials {})) == :bare
  tally = first.advance(beside, 1.0).tally
  written = first.keepsake(Dials { spin: 7 })
  expect second.bring_back(written[..written.size / 2]) == :damaged
  expect second.advance(resting, 0.0).tally == Report {}.tally
  expect second.bring_back(written) == :back(Dials { spin: 7 }, vec2(30.0, -20.0))
  expect second.take_change() == :nothing and second.advance(resting, 0.0).tally == tally
}

fn change_in(edit studio: Studio, controls: Controls, seconds: F64) -> Change {
  _ = studio.advance(controls, seconds)
  studio.take_change()
}

// A falling thread is a change too, but only one to the bag or the heap makes the studio look
// again.
fn has_seen_the_decoration(studio: Studio) -> Bool {
  icing = studio.table.piping.icing
  studio.seen.in_bag == icing.in_bag and studio.seen.dabs == icing.heap.dabs
}

test "piping, slumping, melting, scraping and Undo change the icing, and turning and poking don't" {
  var studio = Studio(still)
  expect change_in(edit studio, Controls { ..still, paste: Paste { warmth: 1.0 } }, 2.0) == :icing
  expect has_seen_the_decoration(studio)
  _ = change_in(edit studio, resting, 5.0)
  expect change_in(edit studio, resting, 0.1) == :icing and has_seen_the_decoration(studio)
  _ = change_in(edit studio, resting, 15.0)
  expect change_in(edit studio, resting, 1.0) == :nothing
  expect change_in(edit studio, Controls { ..resting, turns_a_minute: 18.0 }, 20.0) == :motion

  studio.carry_out(:poke(middle, vec2(100.0, 0.0)))
  expect change_in(edit studio, resting, 1.0) == :motion
  for kind in [Kind.melting, :scrape, :swap] {
    make_stroke(edit studio, kind, resting)
    expect studio.take_change() == :icing and has_seen_the_decoration(studio)
    expect studio.take_change() == :nothing
  }
}

// The last drop is two beads after the first press, and three after the second.
test "thread is falling until only the last drop is left, however the stand and the bag move" {
  high = Controls { ..still, height: 100.0, squeeze: 100.0, aim: vec2(50.0, 0.0) }
  (seconds, released, drop) = each((0.1, 4.0, 36), (0.3, 0.5, 68))
  var studio = Studio(high)
  _ = change_in(edit studio, high, seconds)
  _ = change_in(edit studio, Controls { ..high, squeeze: 0.0 }, released)
  before = copy studio.table.piping.icing
  expect change_in(edit studio, Controls { ..high, squeeze: 0.0 }, 0.5) == :icing
  icing = studio.table.piping.icing
  expect icing.in_bag == before.in_bag and icing.heap.dabs == before.heap.dabs
  _ = change_in(edit studio, Controls { ..high, squeeze: 0.0 }, 15.0)
  expect studio.advance(resting, 0.0).tally.in_air == drop
  for _ in 0..300 {
    expect change_in(edit studio, Controls { ..resting, turns_a_minute: 18.0 }, 0.1) == :motion
  }
}

test "a thread that stands between a tower and a blocked bag is at rest" {
  set_time_limit(120s)
  low = Controls { ..still, height: 20.0, squeeze: 150.0, turns_a_minute: 3.0 }
  var studio = Studio(low)
  _ = change_in(edit studio, low, 35.0)
  expect studio.advance(low, 0.0).activity == :blocked and studio.table.hang() > 5.0
  for _ in 0..300 { expect change_in(edit studio, low, 0.1) == :motion }
}

const middle = Sight { spot: vec2(0.0, 0.0), toward: space.vec3(0.0, 0.0, 1.0) }

fn pipe(edit studio: Studio, controls: Controls, seconds: F64) {
  studio.carry_out(:begin(:piping))
  _ = studio.advance(controls, seconds)
}

fn make_stroke(edit studio: Studio, kind: Kind, controls: Controls) {
  match kind {
    :piping => pipe(edit studio, controls, 1.0)
    :melting => {
      studio.carry_out(:begin(:melting))
      studio.melt(middle, 0.1)
    }
    :scrape => studio.carry_out(:scrape(1))
    :swap => studio.carry_out(:swap(1))
  }
}

test "each kind of stroke is taken back to just before it began, and put back as it was left" {
  warm = Controls { ..still, turns_a_minute: 4.0, paste: Paste { warmth: 0.6 } }
  var studio = Studio(warm), moments = List<Turntable>()
  kinds = [Kind.piping, :melting, :scrape, :swap, :piping]
  for kind in kinds {
    moments.push(studio.table)
    make_stroke(edit studio, kind, warm)
    _ = studio.advance(warm, 0.3)
  }

  // The cake moves on between the presses, and the second round finds the same moments.
  for _ in 0..2 {
    var left = List<Turntable>()
    for i, kind in reverse kinds {
      expect studio.offer().take_back == kind
      left.push(studio.table)
      studio.carry_out(:take_back)
      expect is_alike(studio.table, moments[i]) and studio.set_aside.is_empty()
      expect studio.advance(resting, 0.3).tally.in_bag == moments[i].piping.icing.in_bag
    }

    expect studio.offer() == Offer { put_back: :piping }
    for i, table in left.reversed() {
      expect studio.offer().put_back == kinds[i]
      studio.carry_out(:put_back)
      expect is_alike(studio.table, table)
      expect studio.advance(resting, 0.3).tally.in_bag == table.piping.icing.in_bag
    }

    expect studio.offer() == Offer { take_back: :piping }
  }
}

test "a stroke that touches no icing doesn't count, even while a steady flow goes on" {
  var studio = Studio(still)
  for kind in [Kind.scrape, :swap, :melting] { make_stroke(edit studio, kind, still) }
  pipe(edit studio, resting, 1.0)
  expect studio.offer() == Offer {}
  studio.carry_out(:begin(:piping))
  for _ in 0..2 {
    studio.carry_out(:begin(:melting))
    studio.melt(Sight { ..middle, spot: vec2(60.0, 30.0) }, 0.1)
    _ = studio.advance(still, 1.0)
  }

  studio.carry_out(:take_back)
  expect studio.offer() == Offer { put_back: :piping } and is_bare(studio.table)
}

test "a stand that has stopped since stays at the angle that it's taken back to" {
  spinning = Controls { ..still, turns_a_minute: 18.0 }
  var studio = Studio(spinning)
  _ = studio.advance(Controls { ..spinning, squeeze: 0.0 }, 1.0)
  angle = studio.table.angle
  pipe(edit studio, still, 4.0)
  studio.carry_out(:take_back)
  _ = studio.advance(resting, 2.0)
  expect angle > 1.0 and studio.table.angle.is_near(angle, 1e-4)
}

test "a thread that's taken back holds, and new icing lands as if the stroke had never been" {
  var studio = Studio(still)
  pipe(edit studio, still, 1.5)
  var untouched = copy studio.table
  pipe(edit studio, still, 2.0)
  studio.carry_out(:take_back)
  untouched = untouched.in_place_of(studio.table)
  _ = studio.advance(resting, 0.02)
  untouched.advance(resting, 0.02)
  expect studio.table.piping.icing.thread.beads.all(bead => not bead.is_loose())
  pipe(edit studio, still, 1.0)
  untouched.advance(still, 1.0)
  expect is_alike(studio.table, untouched)
}

const by_hand = Controls { ..still, is_by_hand: true }

test "the icing that follows a tap is the tap's stroke, and not the next press's" {
  var studio = Studio(still)
  pipe(edit studio, by_hand, 0.03)
  studio.carry_out(:end_rope(:toward(still.aim)))
  expect studio.offer() == Offer {}
  _ = studio.advance(resting, 0.02)
  expect studio.offer() == Offer { take_back: :piping }

  // This press is over before the bag gets there.
  far = Controls { ..by_hand, aim: vec2(80.0, 0.0) }
  pipe(edit studio, far, 0.01)
  studio.carry_out(:end_rope(:toward(far.aim)))
  _ = studio.advance(Controls { ..resting, aim: far.aim }, 2.0)
  studio.carry_out(:take_back)
  expect studio.offer() == Offer { put_back: :piping } and is_bare(studio.table)
}

test "a rope that's taken back half ended goes on ending, and the bag stays over its spot" {
  var studio = Studio(still)
  pipe(edit studio, by_hand, 1.0)
  studio.carry_out(:end_rope(:toward(vec2(60.0, 0.0))))
  before = copy studio.table
  pipe(edit studio, Controls { ..by_hand, aim: vec2(-60.0, 0.0) }, 1.0)
  studio.carry_out(:take_back)
  expect is_alike(studio.table, before) and not is_free(studio.table)
  expect studio.advance(resting, 0.1).tally.in_bag == before.piping.icing.in_bag
  expect is_free(studio.table) and studio.spot_of_bag() == still.aim
}
