// The settings that a person sees, in their units.
import shading { Rgb, rgb }
import ../physics/turntable { Controls }
import ../rules/paste { Paste, Tip }
import ../rules/space { Vec2 }

pub table Flavor | label: Str  | color: Rgb {
  rose           | "Rose"      | rgb(1.0, 0.7, 0.77)
  raspberry      | "Raspberry" | rgb(0.94, 0.3, 0.44)
  vanilla        | "Vanilla"   | rgb(1.0, 0.96, 0.88)
  lemon          | "Lemon"     | rgb(1.0, 0.88, 0.5)
  pistachio      | "Pistachio" | rgb(0.7, 0.87, 0.58)
  violet         | "Violet"    | rgb(0.78, 0.7, 0.98)
}

pub table Rhythm | label: Str {
  steady         | "Steady"
  bursts         | "In bursts"
  by_hand        | "By hand"
}

// These are the ends of the sliders.
pub const lowest = 20
pub const highest = 100
pub const gentlest = 30
pub const hardest = 150
pub const fastest = 180
pub const coldest = 5
pub const warmest = 35

pub type Height = Int where lowest <= it <= highest
pub type Squeeze = Int where gentlest <= it <= hardest
pub type Spin = Int where 0 <= it <= fastest
pub type Degrees = Int where coldest <= it <= warmest

// The height and the squeeze are as in `Controls`.
pub data Dials {
  height: Height = 48,
  squeeze: Squeeze = 100,
  // This is in tenths of a turn a minute.
  spin: Spin = 35,
  degrees: Degrees = 11,
  flavor: Flavor = :rose,
  tip: Tip = :star,
}

pub fn Dials.controls(self, aim: Vec2) -> Controls {
  warmth = F64(@degrees - coldest) / F64(warmest - coldest)
  Controls {
    height: F64(@height),
    squeeze: F64(@squeeze),
    turns_a_minute: F64(@spin) / 10.0,
    aim,
    paste: Paste { warmth, color: @flavor.color, tip: @tip },
  }
}
