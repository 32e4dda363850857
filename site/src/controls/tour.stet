// Decorates a whole cake for someone who'd like to watch, by following one recipe after another.
import ./dials { Dials, Flavor }
import ./hands { Hands }
import ./recipes { Recipe }
import ../rules/paste { Tip }

data Course { recipe: Recipe, flavor: Flavor, tip: Tip, seconds: F64 }

// Most of these last for one turn of the cake.
const courses = [
  Course { recipe: :coils, flavor: :rose, tip: :star, seconds: 17.4 },
  Course { recipe: :line, flavor: :lemon, tip: :round, seconds: 7.6 },
  Course { recipe: :waves, flavor: :vanilla, tip: :star, seconds: 8.6 },
  Course { recipe: :loops, flavor: :pistachio, tip: :star, seconds: 9.2 },
  Course { recipe: :roses, flavor: :raspberry, tip: :star, seconds: 32.5 },
  Course { recipe: :tower, flavor: :vanilla, tip: :star, seconds: 5.5 },
]

pub type Tour { started: Int = 0, seconds_left: F64 = 0.0 }

pub fn Tour.new() -> Tour { Tour {} }

// Returns false once the cake is finished, and leaves the bag to be squeezed by hand.
pub fn Tour.guide(edit self, edit hands: Hands, seconds: F64) -> Bool {
  @seconds_left -= seconds
  if @seconds_left > 0.0 { return true }
  course = courses.get(@started) else {
    hands.set_rhythm(:by_hand)
    return false
  }

  hands.follow(course.recipe)
  hands.set_dials(Dials { ..hands.dials, flavor: course.flavor, tip: course.tip })
  @started += 1
  @seconds_left += course.seconds
  true
}
