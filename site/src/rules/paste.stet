// What a piece of icing is made of. It takes this with it from the bag to the cake.
import shading { Rgb }

// Icing is counted in whole units. One is a microliter, which is a cubic millimeter.
pub type Units = Int where 0 <= it <= batch

// All the icing that there is.
pub const batch = 300_000

pub type Share = F64 where 0.0 <= it <= 1.0

pub type Tip = star | round

pub data Paste {
  // This is 0 for chilled icing, and 1 for the warmest.
  warmth: Share = 0.0,
  color: Rgb = shading.white,
  tip: Tip = :round,
}
