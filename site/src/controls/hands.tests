// Gives a letter for each half second: t for turning, s for squeezing, b for both, and . for
// neither.
fn diary(edit hands: Hands, seconds: Int) -> Text {
  var letters = ""
  for _ in 0..seconds * 2 {
    controls = hands.controls()
    letters.add(
      [".", "t", "s", "b"][Int(controls.turns_a_minute > 0.0) + 2 * Int(controls.squeeze > 0.0)]
    )
    hands.tick(0.5)
  }

  letters
}

test "in bursts, the cake stands still while it's piped on" {
  var hands = Hands()
  hands.set_rhythm(:bursts)
  expect diary(edit hands, 8) == "tttt.ssssss...tt"
}

test "by hand, icing only comes while the bag is squeezed" {
  var hands = Hands()
  hands.set_rhythm(:by_hand)
  expect diary(edit hands, 1) == "tt"
  hands.squeeze()
  expect diary(edit hands, 1) == "bb"
  hands.let_go()
  expect diary(edit hands, 1) == "tt"
}

test "the dials reach the turntable in its own units" {
  var hands = Hands()
  hands.set_dials(Dials {
    height: 70,
    squeeze: 45,
    spin: 125,
    degrees: 20,
    flavor: :lemon,
    tip: :round,
  })

  controls = hands.controls()
  expect (controls.height, controls.squeeze, controls.turns_a_minute) == (70.0, 45.0, 12.5)
  expect controls.paste.warmth == 0.5 and controls.paste.tip == :round
}
