// Settings that are worth trying. A recipe only moves the sliders and the bag, and then the rope
// falls as it will.
import ./dials { Degrees, Dials, Rhythm }
import ../rules/space { Vec2, turned, vec2 }

// `ring` is how far the bag is from the middle. Each has its own, so that they share the cake.
pub table Recipe | label: Str | height: Int | squeeze: Int | spin: Int | degrees: Degrees
    | rhythm: Rhythm | ring: F64 {
  line  | "Line"  | 22 | 40  | 110 | 11 | :steady | 65.0
  waves | "Waves" | 22 | 60  | 91  | 14 | :steady | 51.0
  loops | "Loops" | 52 | 50  | 84  | 17 | :steady | 36.0
  coils | "Coils" | 48 | 100 | 35  | 11 | :steady | 77.0
  roses | "Roses" | 44 | 70  | 60  | 35 | :bursts | 31.0
  tower | "Tower" | 48 | 110 | 30  | 5  | :steady | 0.0
}

pub fn Recipe.applied_to(self, dials: Dials) -> Dials {
  Dials { ..dials, height: @height, squeeze: @squeeze, spin: @spin, degrees: @degrees }
}

// The bag hides the least of the cake when it's on the right, and a little toward the back.
pub fn Recipe.aim(self) -> Vec2 { turned(vec2(@ring, 0.0), 0.2) }
