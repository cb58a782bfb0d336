import ./fixtures { scored }
import ./scoring { Figure }
import ./survey { Lux }

// Each figure is in the order of the tie-breaks, and is its least step better if that's true.
fn with_figures(is_better: [Bool; 5]) -> Option {
  steps = is_better.map(it => if it { 1 } else { 0 })
  var option = scored(50, 50, 50, 50)
  option.darkest += Lux.units(steps[0])
  option.street_cost.electricity -= steps[1]
  option.street_energy -= Figure.units(steps[2])
  option.figures.spill -= Figure.units(steps[3])
  option.figures.evenness += Figure.units(10 * steps[4])
  option
}

test "the reason that's given is the first figure that differs" (a: [Bool; 5], b: [Bool; 5]) {
  reasons = [TieBreak.darkest, :cost, :energy, :spill, :evenness]
  first = [0, 1, 2, 3, 4].first_where(i => a[i] != b[i])
  expected = if first is some(i) and a[i] { some(reasons[i]) } else { none }
  expect reason_to_prefer(with_figures(a), with_figures(b)) == expected
}
