// What the engineer asks of every option.
import ./criteria { ByCriterion, Criterion }
import ./lantern { Running }
import ./light { Night }
import ./scoring { Scale }
import ./survey { Lux }
import ./weights { Weights, can_be_chosen, least_weight, max_weight, with_weight }

pub type Minimum = Lux where 0.01 <= it <= 50, "Enter 0.01 to 50 lux."

pub data Brief {
  minimum: Minimum,
  holds_when_dimmed: Bool,
  weights: Weights,
  scales: ByCriterion<Scale>,
  running: Running,
} where can_be_chosen(weights)

// A weight that's out of range stops at the nearest one that can be chosen.
pub fn Brief.set_weight(edit self, criterion: Criterion, to: Int) {
  claim @minimum == old @minimum and @holds_when_dimmed == old @holds_when_dimmed
  claim @scales == old @scales and @running == old @running
  claim every other: Criterion {
    other == criterion or @weights.at(other) == (old @weights).at(other)
  }

  claim if 1 <= to <= 100 { @weights.at(criterion) == to }

  least = least_weight(@weights, criterion)
  @weights = with_weight(@weights, criterion, to.clamp(least, max_weight))
}

pub fn Brief.late_night(self) -> Night { Night { output_percent: @running.dimmed_percent } }
