// The engineer's weights, which are whole percentages that always add up to 100.
import json { Json }
import ./criteria { ByCriterion, Criterion, by_criterion, sum }

pub type Weights {
  pub readonly percent: ByCriterion<Int>,
  // While one weight goes on being moved, the others are worked out afresh from where they stood
  // before it began. So their rounding never builds up, and a trip to 100% doesn't erase them.
  moving: Criterion?,
  start: ByCriterion<Int>,
}
  claim is_whole(@percent) and is_whole(@start)

pub Weights is Json

fn is_whole(percent: ByCriterion<Int>) -> Bool {
  Criterion.all.all(criterion => 0 <= percent.at(criterion) <= 100) and sum(percent) == 100
}

pub fn Weights.exactly(percent: ByCriterion<Int>) -> Weights? {
  if not is_whole(percent) { return none }
  Weights { percent, moving: none, start: percent }
}

pub fn Weights.at(self, criterion: Criterion) -> Int { @percent.at(criterion) }

// Sets one weight, and shares what's left among the others in proportion.
pub fn Weights.moved(self, criterion: Criterion, to: Int) -> Weights {
  require 0 <= to <= 100
  claim result.at(criterion) == to

  start = if @moving == criterion { @start } else { @percent }

  // If the others had nothing, they have no proportions to keep, so they share equally.
  var others = if start.at(criterion) == 100 { by_criterion(_ => 1) } else { copy start }
  others.at(criterion) = 0
  var percent = share_out(100 - to, others)
  percent.at(criterion) = to
  Weights { percent, moving: criterion, start }
}

// Rounds each share down, and gives the points that are left over to the largest remainders.
fn share_out(points: Int, parts: ByCriterion<Int>) -> ByCriterion<Int> {
  require 0 <= points <= 100 and sum(parts) > 0
  require Criterion.all.all(criterion => 0 <= parts.at(criterion) <= 100)
  claim sum(result) == points
  claim every criterion: Criterion { result.at(criterion) >= 0 }
  claim every criterion: Criterion {
    if parts.at(criterion) == 0 { result.at(criterion) == 0 }
  }

  whole = sum(parts)
  shares = by_criterion(criterion => points * parts.at(criterion) / whole)
  remainders = by_criterion(criterion => points * parts.at(criterion) % whole)
  left_over = points - sum(shares)
  prove left_over * whole == sum(remainders)
  prove 0 <= left_over <= 3
  prove left_over <= Criterion.all.count(criterion => remainders.at(criterion) > 0)
  prove every criterion: Criterion {
    if parts.at(criterion) == 0 { shares.at(criterion) == 0 and remainders.at(criterion) == 0 }
  }

  by_criterion(criterion => {
    shares.at(criterion) + if place(remainders, criterion) < left_over { 1 } else { 0 }
  })
}

// How many of the values come before this one, with the largest first.
fn place(values: ByCriterion<Int>, criterion: Criterion) -> Int {
  own = values.at(criterion)
  Criterion.all.count(other => {
    values.at(other) > own or (values.at(other) == own and Int(other) < Int(criterion))
  })
}

// A slider ends in the same place whether it's dragged there or jumps there.
pub proof fn path_makes_no_difference(weights: Weights, criterion: Criterion, via: Int, to: Int) {
  require 0 <= via <= 100 and 0 <= to <= 100
  claim weights.moved(criterion, via).moved(criterion, to) == weights.moved(criterion, to)
}
