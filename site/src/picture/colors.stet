// The sea's colors. A point is tinted by how far it is from the set, like a chart of soundings:
// open water, shallows, surf, beach, and then rock where the coast is too fine to make out.
import ../rules/orbit { Orbit }
import ../rules/plane { Level }

pub data Color { red: F64, green: F64, blue: F64 }

fn Color.of(hex: Int) -> Color {
  Color { red: F64(hex >> 16), green: F64((hex >> 8) & 255), blue: F64(hex & 255) }
}

fn Color.mixed(self, other: Color, share: F64) -> Color {
  Color {
    red: @red + (other.red - @red) * share,
    green: @green + (other.green - @green) * share,
    blue: @blue + (other.blue - @blue) * share,
  }
}

const black = Color { red: 0.0, green: 0.0, blue: 0.0 }

// The colors drift from each of these zones to the next on the way down.
table Zone | rock: Int | cliff: Int | beach: Int | surf: Int | shallows: Int | shelf: Int
    | open: Int {
  lagoon   | 0x2a0f0a | 0xb4501e | 0xf5bd62 | 0xfffbe8 | 0x35d0c5 | 0x0f74a8 | 0x0b3568
  kelp     | 0x10200c | 0x5f8a1c | 0xe3dc5c | 0xfbffe6 | 0x3ccf9a | 0x0b7480 | 0x0a3a52
  coral    | 0x2c0820 | 0xc22a5c | 0xff9a76 | 0xfff3ea | 0x52bff0 | 0x2559bd | 0x182a72
  twilight | 0x170a38 | 0x7a34c9 | 0xf58fe0 | 0xfff0fd | 0x7c9cff | 0x4a3cb8 | 0x261c66
  abyss    | 0x2b0505 | 0xd1350f | 0xffb52e | 0xfff8d6 | 0xd8609a | 0x6c2483 | 0x2f1552
}

const levels_per_zone = 10

// A sounding is the base-2 logarithm of the distance to the set, as a share of the view's radius.
// These are the soundings at which each of a zone's colors is pure.
const stops = [-22.0, -14.5, -11.2, -9.4, -7.4, -5.0, -2.0]

fn Zone.colors(self) -> List<Color> {
  [@rock, @cliff, @beach, @surf, @shallows, @shelf, @open].map(Color.of)
}

// All that's needed to color the points of one level.
pub type Palette { colors: List<Color>, radius: F64 }

pub fn Palette.new(level: Level) -> Palette {
  upper = Zone.all[level / levels_per_zone].colors()
  lower = Zone.all[level.ceil_div(levels_per_zone)].colors()
  share = F64(level % levels_per_zone) / F64(levels_per_zone)
  Palette {
    colors: List.filled_by(stops.size, i => upper[i].mixed(lower[i], share)),
    radius: plane.to_float(plane.widest_radius >> level),
  }
}

pub fn Palette.color(self, escape: Orbit) -> Color {
  sounding = (escape.distance() / @radius).log2()
  in_water = ((sounding + 9.4) / 2.0).clamp(0.0, 1.0)
  light = 1.0 + 0.18 * slope(escape) + 0.06 * in_water * terrace(sounding)
  black.mixed(@tint(sounding), light)
}

// Coast pays the same however many steps it took, right up to the limit, so it has to look the
// same.
pub proof fn late_coast_is_as_bright(level: Level, escape: Orbit, steps: Int) {
  claim identical(Palette(level).color(Orbit { ..escape, steps }), Palette(level).color(escape))
}

fn Palette.tint(self, sounding: F64) -> Color {
  if not (sounding > stops[0]) { return @colors[0] }
  for i in 1..stops.size {
    if sounding < stops[i] {
      return @colors[i - 1].mixed(@colors[i], (sounding - stops[i - 1]) / (stops[i] - stops[i - 1]))
    }
  }

  @colors[stops.size - 1]
}

// Returns from -1 to 1, by how squarely the sea bed faces a light at the top left.
fn slope(escape: Orbit) -> F64 {
  x = escape.x * escape.dx + escape.y * escape.dy
  y = escape.y * escape.dx - escape.x * escape.dy
  facing = -(0.6 * x + 0.8 * y) / (x * x + y * y).sqrt()
  if facing.is_finite() { facing } else { 0.0 }
}

// The sea bed falls in steps, one each time that the distance doubles. They stay in place from one
// level to the next, so even blank water is seen to move.
fn terrace(sounding: F64) -> F64 {
  along = sounding - sounding.floor()
  if along < 0.08 { 25.0 * along - 1.0 } else { 1.0 - (along - 0.08) / 0.46 }
}
