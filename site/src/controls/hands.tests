// Gives a letter for each half second: t for turning, s for squeezing, b for both, and . for
// neither.
fn diary(edit hands: Hands, seconds: Int) -> Text {
  var letters = ""
  for _ in 0..seconds * 2 {
    controls = hands.controls()
    letters.add(
      [".", "t", "s", "b"][Int(controls.turns_a_minute > 0.0) + 2 * Int(controls.squeeze > 0.0)]
    )
    hands.tick(0.5)
  }

  letters
}

test "in bursts, the cake stands still while it's piped on" {
  var hands = Hands()
  hands.set_rhythm(:bursts)
  expect diary(edit hands, 8) == "tttt.ssssss...tt"
}

test "by hand, icing only comes while the bag is squeezed" {
  var hands = Hands()
  hands.set_rhythm(:by_hand)
  expect diary(edit hands, 1) == "tt"
  hands.squeeze()
  expect diary(edit hands, 1) == "bb"
  hands.release()
  expect diary(edit hands, 1) == "tt"
}

test "the dials reach the turntable in its own units" {
  var hands = Hands()
  hands.set_dials(Dials {
    height: 70,
    squeeze: 45,
    spin: 125,
    degrees: 20,
    flavor: :lemon,
    tip: :round,
  })

  controls = hands.controls()
  expect (controls.height, controls.squeeze, controls.turns_a_minute) == (70.0, 45.0, 12.5)
  expect controls.paste.warmth == 0.5 and controls.paste.tip == :round
}

// The half seconds in which a stroke begins.
fn strokes_in(edit hands: Hands, seconds: Int) -> List<Int> {
  var found = List<Int>()
  for half in 0..seconds * 2 {
    if hands.take_new_stroke() { found.push(half) }
    hands.tick(0.5)
  }

  found
}

test "a stroke begins with a steady flow and with each burst, but not with a setting" {
  var hands = Hands()
  expect strokes_in(edit hands, 3) == [0]
  hands.set_rhythm(:steady)
  hands.set_dials(Dials { height: 70 })
  hands.aim_at(space.vec2(0.0, 0.0))
  expect strokes_in(edit hands, 3) == []
  hands.set_rhythm(:bursts)
  expect strokes_in(edit hands, 10) == [5, 18]
  hands.set_rhythm(:steady)
  expect strokes_in(edit hands, 3) == [0]
}

test "a recipe's stroke begins once the bag is there, unless it's being followed already" {
  var hands = Hands()
  _ = hands.take_new_stroke()
  hands.follow(:line)
  expect strokes_in(edit hands, 3) == [4]
  hands.follow(:line)
  expect strokes_in(edit hands, 3) == []
  hands.set_dials(Dials { height: 70 })
  hands.follow(:line)
  expect strokes_in(edit hands, 3) == [0]
}

test "a press begins one stroke, unless it's over before anything has squeezed the bag" {
  (rhythm, is_held, expected) = each(
    (Rhythm.by_hand, true, [0].list()),
    (Rhythm.by_hand, false, List<Int>()),
    (Rhythm.steady, false, [0].list()),
  )

  var hands = Hands()
  hands.set_rhythm(rhythm)
  _ = hands.take_new_stroke()
  hands.squeeze()
  if not is_held { hands.release() }
  expect strokes_in(edit hands, 3) == expected
}
