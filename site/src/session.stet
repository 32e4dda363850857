// The page's state, apart from the icing itself, which the studio keeps.
import ./controls/dials { Dials }
import ./controls/hands { Hands, Rhythm }
import ./studio { Report, Studio }

pub var decorator = Hands()
pub var report = Report {}

pub fn set_dials(dials: Dials) { @decorator.set_dials(dials) }
pub fn set_rhythm(rhythm: Rhythm) { @decorator.set_rhythm(rhythm) }

// Runs the studio for one frame.
pub fn advance(edit studio: Studio, seconds: F64) {
  @report = studio.advance(@decorator.controls(), seconds)
  @decorator.tick(seconds)
}
