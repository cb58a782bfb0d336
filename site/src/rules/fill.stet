// "Fill the gaps", which puts another lantern on the columns that are nearest to the dark.
import ./brief { Brief }
import ./candidate { Candidate }
import ./lantern { Lantern }
import ./light { all_working }
import ./option { lights_every_metre }
import ./street { Column, Street }
import ./survey { Lux, Survey }

// It's none if the columns with the main lantern run out first.
pub fn fill_gaps(
  street: Street,
  candidate: Candidate,
  filler: Lantern,
  brief: Brief,
) -> Candidate? {
  spec output = if brief.holds_when_dimmed { brief.running.dimmed_percent } else { 100 }
  claim if result is some(filled) { lights_every_metre(street, filled, output, brief.minimum) }

  // It never undoes a choice that she has made, or changes a scheme that has no gaps.
  claim if result is some(filled) {
    every column in street.columns {
      filled.lanterns.on(column) == candidate.lanterns.on(column)
        or (candidate.has_main_on(column) and filled.lanterns.on(column) == filler)
    }
  }

  claim if lights_every_metre(street, candidate, output, brief.minimum) { result == candidate }

  night = if brief.holds_when_dimmed { brief.late_night() } else { all_working }
  var filled = copy candidate
  var spare = street.in_order().filter(column => candidate.has_main_on(column))
  loop {
    invariant every column in spare { candidate.has_main_on(column) }

    metre = darkest_gap(Survey(street, filled, night), brief.minimum) else return filled

    // Positions are in tenths of a metre. Of two that are as near, this finds the lower number.
    nearest = try spare.find_min_by(column => (column.position.units - (10 * metre + 5)).abs())
    filled.lanterns.put(filler, spare.remove(nearest))
  }
}

// The first metre along the street that has the lowest level, if that's below the minimum.
fn darkest_gap(survey: Survey, minimum: Lux) -> Int? {
  darkest = survey.darkest()
  if darkest >= minimum { return none }
  for metre, lux in survey.left {
    if lux == darkest or survey.right[metre] == darkest { return metre }
  }

  panic("some metre has the darkest reading")
}
