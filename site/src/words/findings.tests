import ../rules/appraisal { appraise }
import ../rules/fixtures { brief, globe, scored, short_street, singly, street_with, weights_of }
import ../rules/lantern { Lantern }
import ../rules/scoring { Scale }
import ../rules/sensitivity { of_each_weight }
import ../rules/weights { Weights }

fn reasons_for(candidates: [Lantern]) -> Text {
  energy_only = Brief { ..brief(), weights: weights_of(0, 50, 0, 0) }
  reasons(appraise(short_street(), singly(candidates), energy_only), short_street())
}

test "a tie is admitted, with what settled it" {
  twin = Lantern { ..globe, name: "Twin" }
  expect reasons_for([globe, twin])
    == "It has 54.00 points out of 100, as does Twin, and is preferred only because it is listed first."
  expect reasons_for([globe, Lantern { ..twin, lumens: 5000 }])
    == "It has 54.00 points out of 100, as does Globe, and is preferred because its darkest point is brighter."
}

test "an empty appraisal says what's missing" {
  expect reasons_for([]) == "No candidates have been chosen."
  bare = street_with([])
  expect reasons(appraise(bare, singly([globe]), brief()), bare)
    == "No columns have been entered for this street."
}

test "a note with two tipping points ends with the one that's beyond the slider" {
  options = [
    Option { ..scored(40, 100, 0, 0), name: "Frugal" },
    Option { ..scored(60, 80, 0, 0), name: "Middling" },
    Option { ..scored(70, 0, 0, 0), name: "Even" },
  ]

  // Middling is level with Frugal at 20, and with Even at 160. The first listed wins a tie.
  found = Sensitivity(options, weights_of(50, 20, 0, 0), :evenness)
  expect tipping_note(found, options)
    == "Frugal wins at 20 and Even wins at 161, beyond the slider's end."
}

fn plain_leader(options: [Option], weights: Weights) -> Text {
  var best = (-1, [0; 5], 0)
  for i, option in options {
    total = Criterion.all.sum(it => weights.at(it) * option.scores.at(it))
    figures = [
      option.darkest.units,
      -option.street_cost.total(),
      -option.street_energy.units,
      -option.figures.spill.units,
      option.figures.evenness.units,
    ]

    if option.qualifies { best = max(best, (total, figures, -i)) }
  }

  options[-best.2].name
}

// Tries ever larger moves. No lead is over 300 points, so none can outlast a move of 30,001.
fn plain_firmness(options: [Option], weights: Weights) -> Text {
  leader = plain_leader(options, weights)
  for distance in 1..=30_001 {
    for criterion in Criterion.all {
      from = weights.at(criterion)
      for (direction, to) in [("fell", from - distance), ("rose", from + distance)] {
        if to < 0 { continue }
        var moved = copy weights
        moved.at(criterion) = to
        winner = plain_leader(options, moved)
        if winner == leader or moved == weights_of(0, 0, 0, 0) { continue }
        return "{winner} would win instead if the weight on {criterion.label.lower_ascii()} "
          + "{direction} from {from} to {to}. No smaller change to one weight would alter the result."
      }
    }
  }

  "No change to any one weight would put another option first."
}

// With few grades, ties are common. Every such lantern is bright enough for the short street.
type Grade = Int where 0 <= it <= 3
type Setting = Int where 0 <= it <= 100

test "the report names the change that trying every move finds first" (
  grades: [(Grade, Grade, Grade); 3],
  settings: [Setting; 4],
) {
  lanterns = List.filled_by(grades.size, i => Lantern {
    ..globe,
    name: "No. {i}",
    reach_along: 1 + lantern.Heights.units(50 * grades[i].0),
    watts: 20 + 5 * grades[i].1,
    price: 100 + 50 * grades[i].2,
  })

  var asked = brief()
  for criterion in Criterion.all { asked.set_weight(criterion, settings[Int(criterion)]) }
  appraisal = appraise(short_street(), singly(lanterns), asked)
  expect firmness(appraisal, of_each_weight(appraisal))
    == plain_firmness(appraisal.options, asked.weights)
}

test "the report speaks of the weights just when two options qualify" {
  (lumens, has_rival) = each((4500, true), (1000, false))
  appraisal =
    appraise(short_street(), singly([globe, Lantern { ..globe, name: "Twin", lumens }]), brief())
  expect (firmness(appraisal, of_each_weight(appraisal)) is not none) == has_rival
}

test "a figure is off the scale beyond either end, but not at one" {
  // The globe takes 93 kWh a year.
  (scale, is_off) = each(
    (Scale { low: 93.01, high: 200 }, true),
    (Scale { low: 93, high: 200 }, false),
    (Scale { low: 0, high: 93 }, false),
    (Scale { low: 0, high: 92.99 }, true),
  )

  var asked = brief()
  asked.scales.energy = scale
  expect (off_the_scale(appraise(short_street(), singly([globe]), asked), :energy) is not none)
    == is_off
}

test "a tie goes to the brighter of two that read the same when dimmed" {
  late = Brief {
    ..brief(),
    minimum: 0.5,
    holds_when_dimmed: true,
    weights: weights_of(0, 50, 0, 0),
  }

  twin = Lantern { ..globe, name: "Twin", lumens: 4480 }
  appraisal = appraise(short_street(), singly([twin, globe]), late)
  expect appraisal.options.map(option => option.at_full.darkest()) == [1.02, 1.03]
  expect appraisal.options.map(option => option.when_dimmed.darkest()) == [0.51, 0.51]
  expect reasons(appraisal, short_street())
    == "It has 54.00 points out of 100, as does Twin, and is preferred because its darkest point is brighter."
}

test "the nearest miss is given at the output where the minimum is held" {
  appraisal =
    appraise(short_street(), singly([globe]), Brief { ..brief(), holds_when_dimmed: true })
  expect reasons(appraisal, short_street())
    == "Every candidate falls below the minimum of 1.00 lux when dimmed. The nearest is Globe, at 0.51 lux."
}
