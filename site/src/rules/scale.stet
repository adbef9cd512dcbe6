// Puts a depth into words.
import ./plane { Depth, Level }

// Returns the magnification to about two digits, as in "×3.2 million".
pub fn magnification(depth: Depth) -> Text {
  times = (F64(depth) / F64(plane.ticks_per_level)).exp2()
  for (size, word) in [(1e12, "trillion"), (1e9, "billion"), (1e6, "million")] {
    if times >= 0.9995 * size { return "×{rounded(times / size)} {word}" }
  }

  "×{rounded(times)}"
}

fn rounded(number: F64) -> Text {
  if number < 9.95 { return number.to_fixed(1) }
  step = if number < 1000.0 { 1.0 } else { 10.0.powi(number.log10().to_int_clamped() - 1) }
  ((number / step).round() * step).to_int_clamped().with_commas()
}

// If the widest view held the Earth, this is about what would fit in the circle at each level.
pub table likeness(level: Level) -> Str {
  0..=1   => "the Earth"
  2..=3   => "a continent"
  4..=5   => "a sea"
  6..=8   => "an island"
  9..=10  => "a city"
  11..=12 => "a bay"
  13..=15 => "a harbor"
  16..=17 => "a ship"
  18..=19 => "a blue whale"
  20..=21 => "a rowboat"
  22..=23 => "a dolphin"
  24..=25 => "a lobster"
  26..=27 => "a seahorse"
  28..=29 => "a seashell"
  30..=31 => "a pearl"
  32..=33 => "a fish egg"
  34..=36 => "a grain of sand"
  else    => "a speck of plankton"
}

expect magnification(0) == "×1.0"
expect magnification(50) == "×1.6"
expect magnification(600) == "×256"
expect magnification(1200) == "×66,000"
expect magnification(1500) == "×1.0 million"
expect magnification(2625) == "×34 billion"
expect magnification(3000) == "×1.1 trillion"
