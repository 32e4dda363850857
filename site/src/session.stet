// The page's state, apart from the icing itself, which the studio keeps.
import ./controls/dials { Dials, Rhythm }
import ./controls/hands { Hands }
import ./controls/recipes { Recipe }
import ./controls/tour { Tour }
import ./studio { Report, Studio }

pub var decorator = Hands()
pub var report = Report {}

// The page opens with the tour, which ends as soon as the person takes any of its controls.
var show: Tour? = Tour()
pub live is_touring = @show is not none

pub fn set_dials(dials: Dials) {
  @show = none
  @decorator.set_dials(dials)
}

pub fn set_rhythm(rhythm: Rhythm) {
  @show = none
  @decorator.set_rhythm(rhythm)
}

pub fn follow(recipe: Recipe) {
  @show = none
  @decorator.follow(recipe)
}

pub fn toggle_tour() {
  if @is_touring { set_rhythm(:by_hand) } else { @show = Tour() }
}

// Runs the studio for one frame.
pub fn advance(edit studio: Studio, seconds: F64) {
  if edit @show is some(show) and not show.guide(edit @decorator, seconds) { @show = none }
  @report = studio.advance(@decorator.controls(), seconds)
  @decorator.tick(seconds)
}
