// The page's state, apart from the icing itself, which the studio keeps.
import ./controls/dials { Dials, Rhythm }
import ./controls/hands { Hands }
import ./controls/recipes { Recipe }
import ./controls/tour { Tour }
import ./rules/space { Vec2 }
import ./studio { Report, Studio }

pub var decorator = Hands()
pub var report = Report {}

// The page opens with the tour, which ends as soon as the person takes any of its controls.
var show: Tour? = Tour()
pub live is_touring = @show is not none

pub fn set_dials(dials: Dials) {
  @show = none
  @decorator.set_dials(dials)
}

pub fn set_rhythm(rhythm: Rhythm) {
  @show = none
  @decorator.set_rhythm(rhythm)
}

pub fn follow(recipe: Recipe) {
  @show = none
  @decorator.follow(recipe)
}

pub fn toggle_tour() {
  if @is_touring { set_rhythm(:by_hand) } else { @show = Tour() }
}

// Taking the bag from the tour leaves it to be squeezed by hand.
fn take_over() {
  if @is_touring { set_rhythm(:by_hand) }
}

pub fn aim_at(spot: Vec2) {
  take_over()
  @decorator.aim_at(spot)
}

pub fn press() {
  take_over()
  @decorator.squeeze()
}

pub fn release() { @decorator.let_go() }

// Runs the studio for one frame.
pub fn advance(edit studio: Studio, seconds: F64) {
  if edit @show is some(show) and not show.guide(edit @decorator, seconds) { @show = none }
  @report = studio.advance(@decorator.controls(), seconds)
  @decorator.tick(seconds)
}
