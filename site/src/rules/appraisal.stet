// Ranks the options, and decides which one is recommended.
import ./lantern { Lantern }
import ./option { Brief, Option, assess, is_bright_enough }
import ./scoring { Tally }
import ./street { Street }
import ./weights { Weights }

// Equal totals are settled by the brighter darkest reading.
pub fn outranks(a: Option, b: Option, weights: Weights) -> Bool {
  (a_total, b_total) = (a.tally(weights).total, b.tally(weights).total)
  a_total > b_total or (a_total == b_total and a.darkest > b.darkest)
}

// The position of the best option that qualifies. Of those that can't be parted, it's the first.
pub fn find_leader(options: [Option], weights: Weights) -> Int? {
  claim (result is none) == every option in options { not option.qualifies }
  claim if result is some(best) {
    0 <= best < options.size and options[best].qualifies and every option in options {
      not option.qualifies or option.tally(weights).total <= options[best].tally(weights).total
    }
  }

  var leader: Int? = none
  for index, option in options {
    if not option.qualifies { continue }
    if leader is some(so_far) and not outranks(option, options[so_far], weights) { continue }
    leader = index
  }

  leader
}

// Only `appraise` can make one of these, and it takes no account of any trial of a failed lamp.
pub type Appraisal {
  pub readonly brief: Brief,
  pub readonly options: List<Option>,
  pub readonly leader: Int?,
}

pub fn appraise(street: Street, candidates: [Lantern], brief: Brief) -> Appraisal {
  claim result.options.size == candidates.size
  claim every i in 0..candidates.size { result.options[i] == assess(street, candidates[i], brief) }

  claim result.brief == brief and result.leader == find_leader(result.options, brief.weights)

  // Whatever the scores and weights, the recommended lantern leaves no metre of pavement dark.
  claim if result.leader is some(best) { is_bright_enough(street, candidates[best], brief) }

  // And a recommendation is withheld only if every candidate would leave some.
  claim if result.leader is none {
    every lantern in candidates { not is_bright_enough(street, lantern, brief) }
  }

  options = candidates.map(lantern => assess(street, lantern, brief))
  leader = find_leader(options, brief.weights)
  Appraisal { brief, options, leader }
}

// A lantern gets the same figures, scores and points in any two lists of candidates.
pub proof fn rivals_make_no_difference(
  street: Street,
  brief: Brief,
  before: [Lantern],
  after: [Lantern],
  i: Int,
  j: Int,
) {
  require 0 <= i < before.size and 0 <= j < after.size and before[i] == after[j]

  claim if appraise(street, before, brief) returns first
      and appraise(street, after, brief) returns second {
    first.options[i] == second.options[j]
      and first.tally(first.options[i]) == second.tally(second.options[j])
  }
}

pub fn Appraisal.tally(self, option: Option) -> Tally { option.tally(@brief.weights) }

pub fn Appraisal.recommended(self) -> read Option? { @options[try @leader] }

// The options that qualify, from the best to the worst.
pub fn Appraisal.ranking(self) -> List<Option> {
  var qualifying = @options.filter(option => option.qualifies)
  qualifying.sort_with((a, b) => outranks(a, b, @brief.weights))
  qualifying
}

// An option that's ruled out has no place.
pub fn Appraisal.place_of(self, option: Option) -> Int? {
  1 + (try @ranking().find_where(other => other.name == option.name))
}

pub fn Appraisal.best_first(self) -> List<Option> { @ranking() + @ruled_out() }

pub fn Appraisal.ruled_out(self) -> List<Option> { @options.filter(option => not option.qualifies) }
