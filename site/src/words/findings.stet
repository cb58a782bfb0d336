// The appraisal's findings in sentences, which the comparison and the report share.
import ../rules/appraisal { Appraisal }
import ../rules/brief { Brief }
import ../rules/criteria { Criterion }
import ../rules/option { Option }
import ../rules/scoring { full_marks }
import ../rules/sensitivity { Sensitivity, smallest_change }
import ../rules/street { Street }
import ../rules/ties { TieBreak, reason_to_prefer }
import ../rules/weights { max_weight }
import ./lists { listed }

pub fn headline(appraisal: Appraisal, street: Street) -> Text {
  leader = appraisal.recommended() else return "No option can be recommended for {street.name}"
  "{leader.name} is recommended for {street.name}"
}

pub fn reasons(appraisal: Appraisal, street: Street) -> Text {
  if street.columns.is_empty() { return "No columns have been entered for this street." }
  brightest = appraisal.options.max_by(option => option.darkest_held)
    else return "No candidates have been chosen."

  if appraisal.leader is none {
    return "Every candidate falls below {the_minimum(appraisal.brief)}. "
      + "The nearest is {brightest.name}, at {brightest.darkest_held} lux."
  }

  [some(margin(appraisal)), exclusions(appraisal)].filter_map(sentence => sentence).join(" ")
}

pub fn the_minimum(brief: Brief) -> Text {
  "the minimum of {brief.minimum} lux" + if brief.holds_when_dimmed { " when dimmed" } else { "" }
}

fn margin(appraisal: Appraisal) -> Text {
  ranking = appraisal.ranking()
  total = appraisal.tally(ranking[0]).total
  points = "It has {total} points out of {full_marks}"
  second = ranking.get(1) else return "{points}, and is the only candidate that is bright enough."
  lead = total - appraisal.tally(second).total
  if lead > 0 {
    "{points}, which is {lead} more than {second.name}."
  } else if ranking[0].merit(appraisal.brief.weights) > second.merit(appraisal.brief.weights) {
    "{points}, which is less than 0.01 more than {second.name}."
  } else {
    reason = preference(reason_to_prefer(ranking[0], second))
    "{points}, as does {second.name}, and is preferred {reason}."
  }
}

table preference(reason: TieBreak?) -> Str {
  some(:darkest)  => "because its darkest point is brighter"
  some(:cost)     => "because it costs less"
  some(:energy)   => "because it uses less energy"
  some(:spill)    => "because it spills less light"
  some(:evenness) => "because its light is more even"
  none            => "only because it is listed first"
}

fn exclusions(appraisal: Appraisal) -> Text? {
  names = appraisal.ruled_out().map(option => option.name)
  if names.is_empty() { return none }
  (verb, scores) = if names.size == 1 { ("is", "its score") } else { ("are", "their scores") }
  "{listed(names)} {verb} ruled out, whatever {scores}, for falling below {the_minimum(appraisal.brief)}."
}

// The short note under a slider.
pub fn tipping_note(found: Sensitivity, options: [Option]) -> Text {
  tips = [found.lower, found.higher].filter_map(tip => tip)
  if tips.is_empty() { return "This weight can't change the result." }
  is_beyond = found.higher is some(higher) and higher.weight > max_weight
  ending = if is_beyond { ", beyond the slider's end." } else { "." }
  listed(tips.map(tip => "{options[tip.winner].name} wins at {tip.weight}")) + ending
}

// Names the one weight that would change the result soonest. It's none if the leader has no rival.
pub fn firmness(appraisal: Appraisal, sensitivities: [Sensitivity]) -> Text? {
  if appraisal.ranking().size < 2 { return none }
  (found, tip) = smallest_change(sensitivities)
    else return "No change to any one weight would put another option first."

  direction = if tip.weight > found.weight { "rose" } else { "fell" }
  "{appraisal.options[tip.winner].name} would win instead if the weight on "
    + "{found.criterion.label.lower_ascii()} {direction} from {found.weight} to {tip.weight}. "
    + "No smaller change to one weight would alter the result."
}

// A scale stops at its ends, so the reader is told when it's hiding a difference.
pub fn off_the_scale(appraisal: Appraisal, criterion: Criterion) -> Text? {
  scale = appraisal.brief.scales.at(criterion)
  beyond = appraisal.options.filter(option => not scale.covers(option.figures.at(criterion)))
  if beyond.is_empty() { return none }
  "{criterion.label} is off the scale for {listed(beyond.map(option => option.name))}, "
    + "and is scored as if it were at the end."
}

// Unless the minimum is held late at night, the leader may go dark then, and the committee should
// hear that with the recommendation.
pub fn late_night_caveat(appraisal: Appraisal) -> Text? {
  leader = try appraisal.recommended()
  dark = leader.when_dimmed.dark_metres(appraisal.brief.minimum)
  if dark == 0 { return none }
  "When dimmed to {appraisal.brief.running.dimmed_percent}% late at night, {leader.name} would "
    + "leave {dark} m of pavement below the minimum, which has been applied only at full output."
}
