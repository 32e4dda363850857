import ./controls/hands { Hands }
import ./controls/tour { Tour }
import ./physics/slump { buried_count }
import ./physics/turntable { still }
import ./rules/paste { Paste }
import ./rules/space { vec2 }

test "the tour makes each pattern in turn, and then leaves the bag at rest" {
  set_time_limit(120s)
  var decorator = Hands(), show = Tour(), made = List<Pattern>()
  var studio = Studio(decorator.controls())
  while show.guide(edit decorator, 0.05) {
    if studio.advance(decorator.controls(), 0.05).activity is :making(found) { made.push(found) }
    decorator.tick(0.05)
  }

  // These are the patterns that lasted a second or more, in the order in which they first did.
  var lasting = List<Pattern>()
  for i in 20..made.size {
    if made[i - 20..i].all(found => found == made[i]) and not lasting.has(made[i]) {
      lasting.push(made[i])
    }
  }

  expect lasting == [:coils, :line, :waves, :loops, :rose, :tower]
  expect buried_count(studio.table.piping.icing.heap.dabs) == 0
  expect studio.advance(decorator.controls(), 0.05).activity == :resting
}

test "the bag runs out, and scraping fills it again" {
  set_time_limit(120s)
  var controls = Controls {
    height: 30.0,
    squeeze: 150.0,
    turns_a_minute: 18.0,
    aim: vec2(80.0, 0.0),
  }

  var studio = Studio(controls)

  // At 3.2 mL a second, the bag lasts just under 94 seconds.
  for second in 1..=100 {
    controls.aim.x = 80.0 - F64(second % 50)
    expect (studio.advance(controls, 1.0).activity == :empty) == (second >= 94)
  }

  expect studio.advance(controls, 0.0).tally.laid_down > 299_900
  studio.carry_out(:scrape(1))
  expect studio.advance(controls, 0.0) == Report { activity: :falling }
}

test "each scrape can be undone and switched back, in any order, until it's forgotten" {
  var studio = Studio(still), tallies = List<Tally>()
  for id in 0..3 {
    tallies.push(studio.advance(still, 0.6 + 0.2 * F64(id)).tally)
    studio.carry_out(:scrape(id))
  }

  expect 0 < tallies[0].laid_down < tallies[1].laid_down < tallies[2].laid_down
  studio.carry_out(:forget(1))
  for (undone, shown) in [(0, 0), (1, 0), (2, 2), (2, 0), (2, 2)] {
    studio.carry_out(:swap(undone))
    expect studio.advance(still, 0.0).tally == tallies[shown]
  }

  // The first Undo took a bare cake off the stand.
  studio.carry_out(:swap(0))
  expect studio.advance(still, 0.0).tally == Report {}.tally
}

const resting = Controls { ..still, squeeze: 0.0 }

test "a cake is brought back with its settings and the bag's place, unless it's bare or damaged" {
  beside = Controls { ..still, aim: vec2(30.0, -20.0) }
  var first = Studio(beside), second = Studio(still)
  expect second.bring_back(first.keepsake(Dials {})) == :bare
  tally = first.advance(beside, 1.0).tally
  written = first.keepsake(Dials { spin: 7 })
  expect second.bring_back(written[..written.size / 2]) == :damaged
  expect second.advance(resting, 0.0).tally == Report {}.tally
  expect second.bring_back(written) == :cake(Dials { spin: 7 }, vec2(30.0, -20.0))
  expect second.take_change() != :decoration and second.advance(resting, 0.0).tally == tally
}

fn change_in(edit studio: Studio, controls: Controls, seconds: F64) -> Change {
  _ = studio.advance(controls, seconds)
  studio.take_change()
}

test "piping, slumping, melting, scraping and Undo change the icing, and turning and poking don't" {
  var studio = Studio(still)
  expect change_in(edit studio, Controls { ..still, paste: Paste { warmth: 1.0 } }, 2.0)
    == :decoration
  _ = change_in(edit studio, resting, 5.0)
  expect change_in(edit studio, resting, 0.1) == :decoration
  _ = change_in(edit studio, resting, 15.0)
  expect change_in(edit studio, resting, 1.0) == :nothing
  expect change_in(edit studio, Controls { ..resting, turns_a_minute: 18.0 }, 20.0) == :motion

  middle = Sight { spot: vec2(0.0, 0.0), toward: space.vec3(0.0, 0.0, 1.0) }
  studio.carry_out(:poke(middle, vec2(100.0, 0.0)))
  expect change_in(edit studio, resting, 1.0) == :motion
  for order in [Order.warm(middle, 0.1), :scrape(1), :swap(1)] {
    studio.carry_out(order)
    expect studio.take_change() == :decoration and studio.take_change() != :decoration
  }
}

// The last drop is two beads after the first press, and three after the second.
test "thread is falling until only the last drop is left, however the stand and the bag move" {
  high = Controls { ..still, height: 100.0, squeeze: 100.0, aim: vec2(50.0, 0.0) }
  (seconds, drop) = each((0.1, 36), (0.3, 68))
  var studio = Studio(high)
  _ = change_in(edit studio, high, seconds)
  _ = change_in(edit studio, Controls { ..high, squeeze: 0.0 }, 0.5)
  expect change_in(edit studio, Controls { ..high, squeeze: 0.0 }, 0.1) == :falling
  _ = change_in(edit studio, Controls { ..high, squeeze: 0.0 }, 15.0)
  expect studio.advance(resting, 0.0).tally.in_air == drop
  for _ in 0..300 {
    expect change_in(edit studio, Controls { ..resting, turns_a_minute: 18.0 }, 0.1) == :motion
  }
}
