import ./turntable { Controls, after, still }
import ../rules/icing { Icing }
import ../rules/paste { Paste }
import ../rules/space { above, turned, vec2 }

fn name_of(curve: fn(F64) -> Vec2, points: Int = 200) -> Pattern? {
  var icing = Icing()
  for i in 0..points { icing.squeeze(32, Paste {}, above(curve(F64(i)), 0.0)) }
  for _ in 0..points { icing.land(0) }
  newest_in(icing.heap)
}

test "it knows curves that were drawn by formula" {
  expect name_of(t => turned(vec2(30.0, 0.0), t / 20.0)) == :line
  expect name_of(t => vec2(t, 4.0 * (t / 6.0).sin())) == :waves
  expect name_of(t => vec2(t * 0.8, 0.0) + turned(vec2(7.0, 0.0), t / 5.0)) == :loops
  expect name_of(t => vec2(t * 0.3, 0.0) + turned(vec2(7.0, 0.0), t / 5.0)) == :coils
  expect name_of(t => turned(vec2(7.0, 0.0), t / 5.0)) == :tower
  expect name_of(t => vec2(t, 0.0), points: each(0, 1, 100)) == none
}

const near_rim = Controls {
  height: 50.0,
  squeeze: 80.0,
  turns_a_minute: 6.0,
  aim: vec2(70.0, 0.0),
  paste: Paste { warmth: 0.3 },
}

fn piped(controls: Controls) -> Text {
  newest_in(after(controls, 7).piping.icing.heap)?.name else "nothing"
}

test "less spin alone takes the rope from a line to coils" {
  (turns_a_minute, expected) = each((14.0, "line"), (9.5, "waves"), (6.0, "loops"), (3.0, "coils"))
  expect piped(Controls { ..near_rim, turns_a_minute }) == expected
}

test "more squeeze alone does the same" {
  (squeeze, expected) = each((30.0, "line"), (48.0, "waves"), (80.0, "loops"), (150.0, "coils"))
  expect piped(Controls { ..near_rim, height: 40.0, squeeze }) == expected
}

test "and so does more height, since the thread is thinner and faster when it lands" {
  (height, expected) = each((20.0, "line"), (40.0, "waves"), (65.0, "loops"), (100.0, "coils"))
  expect piped(Controls { ..near_rim, height, squeeze: 30.0, turns_a_minute: 4.5 }) == expected
}

test "on a still cake, chilled icing makes a tower and warm icing a rose" {
  expect piped(still) == "tower"
  expect piped(Controls { ..still, paste: Paste { warmth: 1.0 } }) == "rose"
}
