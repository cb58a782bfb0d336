// Walks both pavements with a light meter, and finds the dark patches.
import ./candidate { Candidate }
import ./light { Lighting, Night, same_lanterns_shine_the_same }
import ./street { Column, Layout, Side, Street }

pub type Lux = Decimal(2)

// `left` and `right` have a reading for each metre of pavement.
pub data Survey { left: List<Lux>, right: List<Lux>, average: Lux, brightest_window: Lux }

// The level of one metre of pavement, as the report defines it. It's read at its middle, and if
// it's the first or the last, at the street's very end too.
pub spec fn level(lighting: Lighting, layout: Layout, side: Side, metre: Size) -> Lux? {
  middle = try least_across(lighting, layout, side, F64(metre) + 0.5)
  if metre == 0 {
    min(middle, try least_across(lighting, layout, side, 0.0))
  } else if metre == layout.length - 1 {
    min(middle, try least_across(lighting, layout, side, F64(layout.length)))
  } else {
    middle
  }
}

// The least light at the kerb, halfway across and at the back, rounded down.
pub spec fn least_across(lighting: Lighting, layout: Layout, side: Side, along: F64) -> Lux? {
  (kerb, back) = (side.sign * layout.to_kerb(), side.sign * layout.to_gardens())
  least = min(
    lighting.on_ground(along, kerb),
    min(lighting.on_ground(along, (kerb + back) / 2.0), lighting.on_ground(along, back)),
  )

  Lux.from_float(least, :floor)
}

pub fn Survey.new(street: Street, candidate: Candidate, night: Night) -> Survey {
  // No metre of either pavement is skipped, or read in another's place.
  claim result.left.size == street.layout.length and result.right.size == street.layout.length
  claim every metre in 0..street.layout.length {
    level(Lighting(street, candidate, night), street.layout, :left, metre) == result.left[metre]
  }

  claim every metre in 0..street.layout.length {
    level(Lighting(street, candidate, night), street.layout, :right, metre) == result.right[metre]
  }

  lighting = Lighting(street, candidate, night)
  left = samples(lighting, street.layout, :left)
  right = samples(lighting, street.layout, :right)
  mean = (left + right).sum(metre => metre.sum() / 3.0) / F64(left.size + right.size)
  Survey {
    left: levels(left, lighting, street.layout, :left),
    right: levels(right, lighting, street.layout, :right),
    average: to_lux(mean, :half_up),
    brightest_window: to_lux(brightest_window(lighting, street.layout), :half_up),
  }
}

pub proof fn same_lanterns_read_the_same(street: Street, a: Candidate, b: Candidate, night: Night) {
  require every column in street.columns { a.lanterns.on(column) == b.lanterns.on(column) }
  claim if Survey(street, a, night) returns first and Survey(street, b, night) returns second {
    first == second
  }

  proof same_lanterns_shine_the_same(street, a, b, night)
}

// The light in the middle of each metre.
fn samples(lighting: Lighting, layout: Layout, side: Side) -> List<[F64; 3]> {
  List.filled_by(layout.length, metre => sample(lighting, layout, side, F64(metre) + 0.5))
}

// The light at the kerb, halfway across the pavement and at its back.
fn sample(lighting: Lighting, layout: Layout, side: Side, along: F64) -> [F64; 3] {
  (kerb, back) = (side.sign * layout.to_kerb(), side.sign * layout.to_gardens())
  halfway = lighting.on_ground(along, (kerb + back) / 2.0)
  [lighting.on_ground(along, kerb), halfway, lighting.on_ground(along, back)]
}

// The light can fall further past the middles of the first and last metres, so they're also read at
// the street's very ends.
fn levels(middles: [[F64; 3]], lighting: Lighting, layout: Layout, side: Side) -> List<Lux> {
  var readings = middles.map(reading)
  last = layout.length - 1
  readings[0] = min(readings[0], reading(sample(lighting, layout, side, 0.0)))
  readings[last] = min(readings[last], reading(sample(lighting, layout, side, F64(layout.length))))
  readings
}

// A reading is rounded down, so that rounding can't lift a dark metre up to the minimum.
fn reading(metre: [F64; 3]) -> Lux { to_lux(min(metre[0], min(metre[1], metre[2])), :floor) }

fn to_lux(light: F64, rounding: Round) -> Lux {
  Lux.from_float(light, rounding) else panic("the light model gave no number")
}

// The light on the house fronts of one side, for each metre.
pub fn windows(lighting: Lighting, layout: Layout, side: Side) -> List<F64> {
  across = side.sign * layout.to_houses()
  List.filled_by(layout.length, metre => lighting.on_window(F64(metre) + 0.5, across))
}

fn brightest_window(lighting: Lighting, layout: Layout) -> F64 {
  both_sides = windows(lighting, layout, :left) + windows(lighting, layout, :right)
  both_sides.max() else panic("a street has some length")
}

pub fn Survey.darkest(self) -> Lux {
  claim every lux in @left { result <= lux }
  claim every lux in @right { result <= lux }
  claim @left.has(result) or @right.has(result)

  (some(left), some(right)) = (@left.min(), @right.min()) else panic("a street has some length")
  min(left, right)
}

// The metres of pavement that are below the minimum, on both sides together.
pub fn Survey.dark_metres(self, minimum: Lux) -> Int {
  @left.count(lux => lux < minimum) + @right.count(lux => lux < minimum)
}

// A stretch of one pavement, in metres from the start of the street.
pub data Patch { key from: Int, to: Int }

pub fn Patch.length(self) -> Int { @to - @from }

pub fn Survey.patches(self, side: Side, minimum: Lux) -> List<Patch> {
  spec readings = match side {
    :left => @left
    :right => @right
  }

  claim every metre in 0..readings.size {
    (readings[metre] < minimum) == any patch in result { patch.from <= metre < patch.to }
  }

  // No patch is empty, or runs off the end of the street.
  claim every patch in result { 0 <= patch.from < patch.to <= readings.size }

  dark_patches(if side is :left { @left } else { @right }, minimum)
}

pub fn Survey.all_patches(self, minimum: Lux) -> List<Patch> {
  @patches(:left, minimum) + @patches(:right, minimum)
}

fn dark_patches(readings: [Lux], minimum: Lux) -> List<Patch> {
  // The patches cover every metre that's below the minimum, and no other.
  claim every metre in 0..readings.size {
    (readings[metre] < minimum) == any patch in result { patch.from <= metre < patch.to }
  }

  claim every patch in result { 0 <= patch.from < patch.to <= readings.size }

  // They're in order, and one stretch of darkness is never told as two.
  claim every i in 1..result.size { result[i - 1].to < result[i].from }

  var patches = List<Patch>()
  for metre, lux in readings {
    invariant every patch in patches { patch.from < patch.to <= metre }

    // The first claim holds for the metres that have been walked so far.
    invariant every done in 0..metre {
      (readings[done] < minimum) == any patch in patches { patch.from <= done < patch.to }
    }

    if lux >= minimum { continue }
    if edit patches.last() is some(last) and last.to == metre {
      last.to += 1
    } else {
      patches.push(Patch { from: metre, to: metre + 1 })
    }
  }

  patches
}

pub data Failure { column: Column, dark_metres: Int }

spec fn dark_without(failed: Column, street: Street, candidate: Candidate, minimum: Lux) -> Int {
  survey = Survey(street, candidate, Night { output_percent: 100, failed })
  (survey.left + survey.right).count(lux => lux < minimum)
}

// The one lamp whose loss at full output leaves the most pavement below the minimum.
pub fn worst_failure(street: Street, candidate: Candidate, minimum: Lux) -> Failure? {
  claim (result is none) == street.columns.is_empty()
  claim if result is some(worst) {
    street.columns.has(worst.column)
      and worst.dark_metres == dark_without(worst.column, street, candidate, minimum)
  }

  claim if result is some(worst) {
    every column in street.columns {
      dark_without(column, street, candidate, minimum) <= worst.dark_metres
    }
  }

  failures = street.in_order().map(column => {
    night = Night { output_percent: 100, failed: column }
    Failure { column, dark_metres: Survey(street, candidate, night).dark_metres(minimum) }
  })

  failures.max_by(failure => failure.dark_metres)
}
