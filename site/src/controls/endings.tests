import ./dials { Rhythm }
import ../rules/space { vec2 }

test "only the end of a press with By hand chosen ends a rope" {
  var hands = Hands()
  hands.set_rhythm(each(Rhythm.all))
  expect ending_for(:press_is_over, hands) is none and not hands.controls().is_by_hand
  hands.squeeze()
  rhythm = each(Rhythm.all)
  hands.set_rhythm(rhythm)
  expect hands.controls().is_by_hand == (rhythm == :by_hand)
  expected: Ending? = if rhythm == :by_hand { :toward(hands.aim) } else { none }
  expect ending_for(:press_is_over, hands) == expected
  hands.release()
  expect ending_for(:press_is_over, hands) is none and not hands.controls().is_by_hand
}

test "taking the bag ends any rope but that of a press by hand that's still held" {
  var hands = Hands()
  hands.squeeze()
  expect ending_for(:bag_is_taken, hands) == :where_it_hangs
  hands.set_rhythm(:by_hand)
  expect ending_for(:bag_is_taken, hands) is none
  hands.release()
  expect ending_for(:bag_is_taken, hands) == :where_it_hangs
}

test "a cake that comes back keeps its rope by hand, or under a flow that's on at that spot" {
  (rhythm, distance, is_ended) = each(
    (Rhythm.by_hand, 50.0, false),
    (Rhythm.steady, 0.5, false),
    (Rhythm.steady, 2.0, true),
    (Rhythm.bursts, 0.0, true),
  )

  var hands = Hands()
  hands.set_rhythm(rhythm)
  ending = ending_for(:cake_is_back(hands.aim - vec2(distance, 0.0)), hands)
  expect ending == if is_ended { some(Ending.where_it_hangs) } else { none }
}
