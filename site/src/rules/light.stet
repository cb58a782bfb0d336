// The simplified light model. A lantern is a point that shines downward by Lambert's law, and its
// optics stretch that round pool along the street, across the road and back toward the houses.
// Stretching a pool thins it, so the ground always receives exactly the lumens that were given out.
import ./candidate { Candidate }
import ./lantern { Lantern }
import ./street { Column, Layout, Street }

// The share of a new lantern's light that's left after dirt and ageing.
pub const maintenance_factor = 0.8

// Spill is measured at the middle of a ground-floor window, this many metres up.
pub const window_height = 1.5

const pi = 3.141592653589793

// The state of the lamps on a given night.
pub data Night { output_percent: Int, failed: Column? = none }

pub const all_working = Night { output_percent: 100 }

// The light that one lantern gives out.
data Beam { candela: F64, reach_along: F64, reach_across: F64, reach_behind: F64 }

fn Beam.new(lantern: Lantern, output_percent: Int) -> Beam {
  reach_along = F64(lantern.reach_along)
  reach_across = F64(lantern.reach_across)
  reach_behind = F64(lantern.reach_behind)
  stretch = reach_along * (reach_across + reach_behind) / 2.0
  lumens = F64(lantern.lumens) * maintenance_factor * F64(output_percent) / 100.0
  Beam { candela: lumens / (pi * stretch), reach_along, reach_across, reach_behind }
}

// Places are in metres: `along` from the start of the street, and `across` to the right of the
// middle of the road. `outward` is the direction across from a lamp to the houses behind it.
data Lamp { along: F64, across: F64, outward: F64, beam: Beam }

// A candidate's lanterns on the columns of a street.
pub type Lighting { lamps: List<Lamp>, height: F64 }

spec fn lamp_on(column: Column, layout: Layout, candidate: Candidate, night: Night) -> Lamp {
  outward = if column.side is :left { -1.0 } else { 1.0 }
  beam = Beam(candidate.lanterns.on(column), night.output_percent)
  Lamp { along: F64(column.position), across: outward * layout.to_kerb(), outward, beam }
}

pub fn Lighting.new(street: Street, candidate: Candidate, night: Night) -> Lighting {
  // Each column has one lamp, at its own kerb and with its own lantern's light, unless it's the one
  // that has failed.
  spec working = street.columns.filter(column => night.failed != column)
  claim identical(
    result.lamps,
    working.map(column => lamp_on(column, street.layout, candidate, night)),
  )

  lamps = street.columns.filter(column => night.failed != column).map(column => Lamp {
    along: F64(column.position),
    across: column.side.sign * street.layout.to_kerb(),
    outward: column.side.sign,
    beam: Beam(candidate.lanterns.on(column), night.output_percent),
  })

  Lighting { lamps, height: F64(street.layout.column_height) }
}

pub proof fn same_lanterns_shine_the_same(
  street: Street,
  a: Candidate,
  b: Candidate,
  night: Night,
) {
  require every column in street.columns { a.lanterns.on(column) == b.lanterns.on(column) }
  claim if Lighting(street, a, night) returns first and Lighting(street, b, night) returns second {
    identical(first, second)
  }
}

// The lux from one lamp on a level surface that's `drop` metres below it.
fn Lighting.from_lamp(self, lamp: Lamp, along: F64, across: F64, drop: F64) -> F64 {
  behind = (across - lamp.across) * lamp.outward
  reach = if behind > 0.0 { lamp.beam.reach_behind } else { lamp.beam.reach_across }
  x = (along - lamp.along) / (drop * lamp.beam.reach_along)
  y = behind / (drop * reach)
  falloff = 1.0 + x * x + y * y
  lamp.beam.candela / (drop * drop * falloff * falloff)
}

pub fn Lighting.on_ground(self, along: F64, across: F64) -> F64 {
  @lamps.sum(lamp => @from_lamp(lamp, along, across, @height))
}

// The lux on a window that faces the road. A beam lights a wall more than it would a floor, by the
// ratio of its sideways travel to its drop.
pub fn Lighting.on_window(self, along: F64, across: F64) -> F64 {
  drop = @height - window_height
  @lamps.sum(lamp => @from_lamp(lamp, along, across, drop) * (across - lamp.across).abs() / drop)
}
