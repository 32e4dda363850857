// When the page ends the rope that's on the bag, which the turntable then pinches off. The only
// other ending is `Turntable.end_rope_of_lost_press`, for a press that the page no longer knows of.
import ./hands { Hands }
import ../physics/turntable { Ending }
import ../rules/space { Vec2 }

pub type Occasion =
  // The pointer or the space bar has come up, or something else has cut the press short.
  | press_is_over
  // The pointer or an arrow key is about to move the bag, and no flow is to go on.
  | bag_is_taken
  // Undo, Switch back, Take back or Put back has brought back a cake, with its bag over a spot.
  | cake_is_back(bag: Vec2)

// `hands` is as it was just before the occasion. Returns none if the rope goes on.
pub fn ending_for(occasion: Occasion, hands: Hands) -> Ending? {
  claim if occasion is :press_is_over {
    is_by_hand = hands.is_squeezing and hands.rhythm is :by_hand
    identical(result, if is_by_hand { some(Ending.toward(hands.aim)) } else { none })
  }

  match occasion {
    // With a flow, a press only steers, so there's no rope of its own to end.
    :press_is_over => if hands.is_piping_by_hand() { :toward(hands.aim) } else { none }
    // A held press draws its own rope along, but mustn't drag one that was left on the bag.
    :bag_is_taken => if hands.is_piping_by_hand() { none } else { :where_it_hangs }
    // By hand the bag stays with that rope. A flow keeps its own aim, so it can only go on with the
    // rope if it's being squeezed at that very spot.
    :cake_is_back(bag) => if hands.rhythm is :by_hand or hands.is_squeezing_at(bag) {
      none
    } else {
      :where_it_hangs
    }
  }
}
