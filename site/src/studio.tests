import ./controls/hands { Hands }
import ./controls/tour { Tour }
import ./physics/slump { buried_count }
import ./physics/turntable { still }
import ./rules/space { vec2 }

test "the tour makes each pattern in turn, and then leaves the bag at rest" {
  set_time_limit(120s)
  var decorator = Hands(), show = Tour(), made = List<Pattern>()
  var studio = Studio(decorator.controls())
  while show.guide(edit decorator, 0.05) {
    if studio.advance(decorator.controls(), 0.05).activity is :making(found) { made.push(found) }
    decorator.tick(0.05)
  }

  // These are the patterns that lasted a second or more, in the order in which they first did.
  var lasting = List<Pattern>()
  for i in 20..made.size {
    if made[i - 20..i].all(found => found == made[i]) and not lasting.has(made[i]) {
      lasting.push(made[i])
    }
  }

  expect lasting == [:coils, :line, :waves, :loops, :rose, :tower]
  expect buried_count(studio.table.piping.icing.heap.dabs) == 0
  expect studio.advance(decorator.controls(), 0.05).activity == :resting
}

test "the bag runs out, and scraping fills it again" {
  set_time_limit(120s)
  var controls = Controls {
    height: 30.0,
    squeeze: 150.0,
    turns_a_minute: 18.0,
    aim: vec2(80.0, 0.0),
  }

  var studio = Studio(controls)

  // At 3.2 mL a second, the bag lasts just under 94 seconds.
  for second in 1..=100 {
    controls.aim.x = 80.0 - F64(second % 50)
    expect (studio.advance(controls, 1.0).activity == :empty) == (second >= 94)
  }

  expect studio.advance(controls, 0.0).tally.laid_down > 299_900
  studio.carry_out(:scrape(1))
  expect studio.advance(controls, 0.0) == Report { activity: :falling }
}

test "each scrape can be undone and switched back, in any order, until it's forgotten" {
  var studio = Studio(still), tallies = List<Tally>()
  for id in 0..3 {
    tallies.push(studio.advance(still, 0.6 + 0.2 * F64(id)).tally)
    studio.carry_out(:scrape(id))
  }

  expect 0 < tallies[0].laid_down < tallies[1].laid_down < tallies[2].laid_down
  studio.carry_out(:forget(1))
  for (undone, shown) in [(0, 0), (1, 0), (2, 2), (2, 0), (2, 2)] {
    studio.carry_out(:swap(undone))
    expect studio.advance(still, 0.0).tally == tallies[shown]
  }

  // The first Undo took a bare cake off the stand.
  studio.carry_out(:swap(0))
  expect studio.advance(still, 0.0).tally == Report {}.tally
}
