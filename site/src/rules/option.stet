// An option is one candidate on one street, measured and scored by itself.
import ./brief { Brief }
import ./candidate { Candidate }
import ./criteria { ByCriterion, by_criterion }
import ./lantern { Cost, DimmedPercent, Lantern, Running }
import ./light { Lighting, Night, all_working }
import ./scoring { Figure, Score, Tally }
import ./street { Side, Street }
import ./survey { Lux, Survey, least_across, level, same_lanterns_read_the_same }
import ./weights { Weights }

pub data Option {
  key name: Text,
  candidate: Candidate,
  at_full: Survey,
  when_dimmed: Survey,
  // The darkest reading at full output.
  darkest: Lux,
  // The darkest reading that's held against the minimum, which may be a dimmed one.
  darkest_held: Lux,
  qualifies: Bool,
  // The kWh a year and the lifetime cost of all the columns together.
  street_energy: Figure,
  street_cost: Cost,
  // What's scored. The energy and the cost here are for one column, as the mean of them all.
  figures: ByCriterion<Figure>,
  scores: ByCriterion<Score>,
}

// With all lamps working, no metre of either pavement is below the minimum. This asks the light
// model itself, so a survey that missed a dark metre couldn't satisfy it.
pub spec fn lights_every_metre(
  street: Street,
  candidate: Candidate,
  output: DimmedPercent,
  minimum: Lux,
) -> Bool {
  lighting = Lighting(street, candidate, Night { output_percent: output, failed: none })
  every side: Side {
    every metre in 0..street.layout.length {
      level(lighting, street.layout, side, metre) is some(lux) and lux >= minimum
    }
  }
}

pub spec fn is_bright_enough(street: Street, candidate: Candidate, brief: Brief) -> Bool {
  lights_every_metre(street, candidate, 100, brief.minimum)
    and (not brief.holds_when_dimmed
      or lights_every_metre(street, candidate, brief.running.dimmed_percent, brief.minimum))
}

// Nobody who walks in at either end of the street steps onto dark pavement. This names those places
// for itself, so it doesn't depend on where a metre's level is read.
pub spec fn lights_both_ends(street: Street, candidate: Candidate, brief: Brief) -> Bool {
  late = if brief.holds_when_dimmed { brief.running.dimmed_percent } else { 100 }
  every output in [100, late] {
    lighting = Lighting(street, candidate, Night { output_percent: output, failed: none })
    every side: Side {
      every end in [0.0, F64(street.layout.length)] {
        least_across(lighting, street.layout, side, end) is some(lux) and lux >= brief.minimum
      }
    }
  }
}

pub fn assess(street: Street, candidate: Candidate, brief: Brief) -> Option {
  claim result.name == candidate.name and result.candidate == candidate
  claim result.qualifies == is_bright_enough(street, candidate, brief)
  claim if result.qualifies { lights_both_ends(street, candidate, brief) }

  // An option is only ever measured with all its lamps working.
  spec late = Night { output_percent: brief.running.dimmed_percent, failed: none }
  claim result.at_full == Survey(street, candidate, Night { output_percent: 100, failed: none })
  claim result.when_dimmed == Survey(street, candidate, late)

  // A tie is settled by the darkest point that the report prints.
  claim result.darkest == result.at_full.darkest()

  at_full = Survey(street, candidate, all_working)
  when_dimmed = Survey(street, candidate, brief.late_night())
  darkest = at_full.darkest()
  darkest_held = if brief.holds_when_dimmed { min(darkest, when_dimmed.darkest()) } else { darkest }

  lanterns = candidate.lanterns_in(street)
  street_energy = lanterns.sum(lantern => energy_units(lantern, brief.running))
  street_cost = sum_of(lanterns.map(lantern => lantern.cost(brief.running)))

  // A street with no columns has no mean, but a scheme's form still shows a total for it. That goes
  // by the main lantern, which the first column would get.
  (column_energy, column_cost) = if lanterns.is_empty() {
    main = candidate.lanterns.main
    (energy_units(main, brief.running), main.cost(brief.running).total())
  } else {
    (mean(street_energy, lanterns.size), mean(street_cost.total(), lanterns.size))
  }

  figures = ByCriterion {
    evenness: evenness(at_full),
    energy: Figure.units(column_energy),
    cost: Figure(column_cost),
    spill: Figure.units(at_full.brightest_window.units),
  }

  scores = by_criterion(it => brief.scales.at(it).score(it, figures.at(it)))
  qualifies = darkest_held >= brief.minimum
  Option {
    name: candidate.name,
    candidate,
    at_full,
    when_dimmed,
    darkest,
    darkest_held,
    qualifies,
    street_energy: Figure.units(street_energy),
    street_cost,
    figures,
    scores,
  }
}

// In hundredths of a kWh a year.
fn energy_units(lantern: Lantern, running: Running) -> Int {
  lantern.watt_hours_a_year(running) / 10
}

pub fn mean(sum: Int, count: Int) -> Int {
  require count > 0

  // It's the nearest whole number, and a half goes up.
  claim -count < 2 * (result * count - sum) <= count

  (2 * sum + count).floor_div(2 * count)
}

fn sum_of(costs: [Cost]) -> Cost {
  claim result.total() == costs.sum(cost => cost.total())

  Cost {
    lanterns: costs.sum(cost => cost.lanterns),
    electricity: costs.sum(cost => cost.electricity),
    upkeep: costs.sum(cost => cost.upkeep),
  }
}

// The darkest reading as a percentage of the average, rounded down to one place.
fn evenness(survey: Survey) -> Figure {
  if survey.average == 0 { return 0 }
  Figure.units(survey.darkest().units * 1000 / survey.average.units * 10)
}

pub fn Option.merit(self, weights: Weights) -> Int { scoring.merit(@scores, weights) }

pub fn Option.tally(self, weights: Weights) -> Tally { Tally(@scores, weights) }

// A scheme with the same lantern on every column has exactly that lantern's figures and scores.
pub proof fn one_lantern_throughout_is_that_lantern(
  street: Street,
  candidate: Candidate,
  lantern: Lantern,
  brief: Brief,
) {
  require every column in street.columns { candidate.lanterns.on(column) == lantern }
  require not street.columns.is_empty() or candidate.lanterns.main == lantern

  claim if assess(street, candidate, brief) returns mixed
      and assess(street, Candidate.of(lantern), brief) returns alone {
    Option { ..mixed, name: alone.name, candidate: alone.candidate } == alone
  }

  spec single = Candidate.of(lantern)
  prove candidate.lanterns_in(street) == single.lanterns_in(street)
  proof same_lanterns_read_the_same(street, candidate, single, all_working)
  proof same_lanterns_read_the_same(street, candidate, single, brief.late_night())
}
