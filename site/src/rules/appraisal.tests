import ./fixtures {
  brief, globe, mixed, right, scored, short_street, singly, street_with, weights_of,
}
import ./lantern { Heights, Lantern, LanternName }

const candle = Lantern { ..globe, name: "Candle", lumens: 1000, watts: 5, price: 10 }
const thrifty = Lantern { ..globe, name: "Thrifty", watts: 20 }

test "the highest score isn't recommended if it's too dark" {
  appraisal = appraise(short_street(), singly([candle, globe, thrifty]), brief())
  totals = appraisal.options.map(option => appraisal.tally(option).total)
  expect totals[0] > totals[2] > totals[1]
  expect appraisal.recommended()?.name == "Thrifty"
  expect appraisal.options.map(option => appraisal.place_of(option)) == [none, 2, 1]
}

test "nothing is recommended from no candidates, or from dark ones" {
  expect appraise(short_street(), [], brief()).leader is none
  expect appraise(short_street(), singly([candle]), brief()).leader is none
}

test "nothing is ranked on a street with no columns" (lantern: Lantern) {
  least = Brief { ..brief(), minimum: 0.01 }
  expect appraise(street_with([]), singly([lantern]), least).ranking().is_empty()
}

test "a tie goes to the brighter option, or to the first if no figure parts them" {
  even = weights_of(25, 25, 25, 25)
  (a, b) = (scored(10, 20, 30, 40), scored(40, 30, 20, 10))
  expect find_leader([a, b], even) == 0
  expect find_leader([a, Option { ..b, darkest: 2 }], even) == 1
}

test "the recommended option is the one that's ranked first" (picks: List<(Bool, Bool)>) {
  // There are few kinds of lantern here, so that ties are common.
  lanterns = List.filled_by(min(picks.size, 6), i => Lantern {
    ..globe,
    name: "No. {i}",
    lumens: if picks[i].0 { 4500 } else { 1000 },
    watts: if picks[i].1 { 30 } else { 20 },
  })

  appraisal = appraise(short_street(), singly(lanterns), brief())
  expect appraisal.recommended()?.name == appraisal.ranking().first()?.name
}

type Grade = Int where 0 <= it <= 2
type Grades = List<(Grade, Grade)> where it.size <= 8

test "an option's place counts those with more points, more light or an earlier listing" (
  grades: Grades,
) {
  lanterns = List.filled_by(grades.size, i => Lantern {
    ..globe,
    name: "No. {i}",
    lumens: 4000 + 500 * grades[i].0,
    watts: 10 + 10 * grades[i].1,
  })

  // Only the watts earn points, and it takes 4,500 lumens to qualify.
  appraisal =
    appraise(short_street(), singly(lanterns), Brief { ..brief(), weights: weights_of(0, 1, 0, 0) })
  merits = List.filled_by(grades.size, i => (lanterns[i].watts, -lanterns[i].lumens, i))
  qualifying = merits.filter(merit => merit.1 <= -4500)
  for i, option in appraisal.options {
    if qualifying.has(merits[i]) {
      expect appraisal.place_of(option) == 1 + qualifying.count(other => other < merits[i])
    } else {
      expect appraisal.place_of(option) is none
    }
  }
}

// Each grade is too small a change to move a score by much, so equal totals are common.
data Tweak { lumens: Grade, watts: Grade, price: Grade, reach: Grade }

fn Tweak.lantern(self, name: LanternName) -> Lantern {
  Lantern {
    ..globe,
    name,
    lumens: 4500 + 4 * @lumens,
    watts: 30 + @watts,
    price: 210 + @price,
    reach_behind: 1 + Heights.units(@reach),
  }
}

test "no option is ranked below one that it beats or equals in every figure" (
  tweaks: [Tweak; 3],
  settings: [Grade; 4],
) {
  var street = short_street(), asked = brief()
  street.add(right(5))
  for criterion in Criterion.all { asked.set_weight(criterion, settings[Int(criterion)]) }
  lanterns = List.filled_by(3, i => tweaks[i].lantern("No. {i}"))
  mixture = mixed(lanterns[0], [(right(5), lanterns[1])])
  ranking = appraise(street, singly(lanterns) + [mixture], asked).ranking()
  expect ranking.size == 4

  // For each of these, more is better.
  figures = ranking.map(it => [
    it.at_full.darkest().units,
    -it.street_cost.total(),
    -it.street_energy.units,
    -it.figures.spill.units,
    it.figures.evenness.units,
  ])

  for place, lower in figures {
    for higher in figures[..place] {
      expect higher == lower or [0, 1, 2, 3, 4].any(i => higher[i] > lower[i])
    }
  }
}
