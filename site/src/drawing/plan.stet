// The shapes in a plan of the street. They're in metres, with x along the street and y across it,
// and y is stretched by `drawn_across`.
import ../rules/light { Lighting }
import ../rules/street { Layout, Side }
import ../rules/survey { windows }
import ./contours { Grid, Point }
import ./spacing { Nudge }

// The lux at which each brighter band of colour begins. Every plan uses the same ones.
pub const band_levels = [0.25, 0.5, 1.0, 1.5, 2.0, 3.0, 5.0, 7.5, 10.0, 15.0]

const house_depth = 2.0
const house_width = 10

// The light is sampled this many times along the street and across it, whatever its size.
const steps_along = 200
const steps_across = 32

// The least shares of a plan's width. On the smallest plans, each half of the road has to hold a
// marker, and each pavement has to be 6 pixels wide.
const least_road = 0.4
const least_pavement = 0.06

// Where a distance to the right of the middle of the road is drawn. A road or a pavement that would
// be too narrow is widened, and what lies behind it is squeezed.
pub fn drawn_across(across: F64, layout: Layout) -> F64 {
  (kerb, back, edge) = (layout.to_kerb(), layout.to_gardens(), half_width(layout))
  drawn_kerb = max(kerb, least_road * edge)
  drawn_back =
    max(rescale(back, (kerb, edge), (drawn_kerb, edge)), drawn_kerb + least_pavement * 2.0 * edge)

  distance = across.abs()
  drawn = if distance <= kerb {
    rescale(distance, (0.0, kerb), (0.0, drawn_kerb))
  } else if distance <= back {
    rescale(distance, (kerb, back), (drawn_kerb, drawn_back))
  } else {
    rescale(distance, (back, edge), (drawn_back, edge))
  }

  drawn.copysign(across)
}

fn rescale(place: F64, from: (F64, F64), to: (F64, F64)) -> F64 {
  to.0 + (place - from.0) / (from.1 - from.0) * (to.1 - to.0)
}

pub fn half_width(layout: Layout) -> F64 { layout.to_houses() + house_depth }

// An SVG path for each band, which encloses the ground that's at least that bright.
pub fn band_paths(lighting: Lighting, layout: Layout) -> List<Text> {
  grid = Grid(steps_along + 1, steps_across + 1, (x, y) => {
    place = in_metres(Point { x: F64(x), y: F64(y) }, layout)
    lighting.on_ground(place.x, place.y)
  })

  band_levels.map(level => grid.outlines(level).map(outline => path(outline, layout)).join(""))
}

fn in_metres(sample: Point, layout: Layout) -> Point {
  Point {
    x: sample.x / F64(steps_along) * F64(layout.length),
    y: (2.0 * sample.y / F64(steps_across) - 1.0) * layout.to_houses(),
  }
}

fn path(outline: [Point], layout: Layout) -> Text {
  corners = outline.map(sample => {
    place = in_metres(sample, layout)
    "{place.x.to_fixed(2)},{drawn_across(place.y, layout).to_fixed(2)}"
  })

  "M{corners.join(" ")}Z"
}

// `lux` is the light on the brightest part of the house's front.
pub data House { from: F64, to: F64, lux: F64 }

pub fn houses(lighting: Lighting, layout: Layout, side: Side) -> List<House> {
  fronts = windows(lighting, layout, side)
  count = layout.length / house_width
  List.filled_by(count, i => {
    (from, to) = (i * layout.length / count, (i + 1) * layout.length / count)
    House { from: F64(from), to: F64(to), lux: fronts[from..to].max() else 0.0 }
  })
}

// An upright plan starts at the bottom, and a level one at the left. Either way, the left side of
// the street is on the left of someone who walks along it.
pub type Orientation = upright | level

pub data Frame { layout: Layout, orientation: Orientation }

// A rectangle, in percentages of the plan's width and height, or the pixels to add to one.
pub data Area { left: F64, top: F64, width: F64, height: F64 }

// The part of the plan that lies between two distances along the street, and two across it.
pub fn Frame.area(self, along: (F64, F64), across: (F64, F64)) -> Area {
  start = along.0 / F64(@layout.length) * 100.0
  length = (along.1 - along.0) / F64(@layout.length) * 100.0
  (near, far) = (drawn_across(across.0, @layout), drawn_across(across.1, @layout))
  edge = 50.0 + min(near, far) / half_width(@layout) * 50.0
  breadth = (far - near).abs() / half_width(@layout) * 50.0
  match @orientation {
    :level => Area { left: start, top: edge, width: length, height: breadth }
    :upright => Area { left: edge, top: 100.0 - start - length, width: breadth, height: length }
  }
}

pub fn Frame.spot(self, along: F64, across: F64) -> Area { @area((along, along), (across, across)) }

// The pixels to add to an area, so as to move its ends along the street.
pub fn Frame.nudged(self, nudge: Nudge) -> Area {
  growth = nudge.to - nudge.from
  match @orientation {
    :level => Area { left: nudge.from, top: 0.0, width: growth, height: 0.0 }
    :upright => Area { left: 0.0, top: -nudge.to, width: 0.0, height: growth }
  }
}
