// Ranks the options, and decides which one is recommended.
part appraisal/plainly_better, appraisal/total_proofs

import ./brief { Brief }
import ./candidate { Candidate }
import ./criteria { Criterion }
import ./lantern { Lantern }
import ./option { Option, assess, is_bright_enough, mean }
import ./scoring { Tally, better_never_scores_less, unscaled_total }
import ./street { Street }
import ./ties { reason_to_prefer, wins_a_tie }
import ./weights { Weights, weight_sum }

pub spec fn is_better(a: Option, b: Option, weights: Weights) -> Bool {
  lead = unscaled_total(a.scores, weights) - unscaled_total(b.scores, weights)
  if lead == 0 { wins_a_tie(a, b) } else { lead > 0 }
}

// The option at `best` qualifies, no other that does is better, and any as good is listed later.
pub spec fn wins(options: [Option], weights: Weights, best: Int) -> Bool {
  0 <= best < options.size and options[best].qualifies and every i, rival in options {
    not rival.qualifies
      or if i < best {
        is_better(options[best], rival, weights)
      } else {
        not is_better(rival, options[best], weights)
      }
  }
}

pub fn outranks(a: Option, b: Option, weights: Weights) -> Bool {
  claim result == is_better(a, b, weights)

  (a_merit, b_merit) = (a.merit(weights), b.merit(weights))
  a_merit > b_merit or (a_merit == b_merit and reason_to_prefer(a, b) is not none)
}

// The position of the best option that qualifies. Of those that can't be parted, it's the first.
pub fn find_leader(options: [Option], weights: Weights) -> Int? {
  claim (result is none) == every option in options { not option.qualifies }
  claim if result is some(best) { wins(options, weights, best) }

  var leader: Int? = none
  for index, option in options {
    if not option.qualifies { continue }
    if leader is some(so_far) and not outranks(option, options[so_far], weights) { continue }
    leader = index
  }

  leader
}

// Only `appraise` can make one of these, and it takes no account of any trial of a failed lamp.
pub type Appraisal {
  pub readonly brief: Brief,
  pub readonly options: List<Option>,
  pub readonly leader: Int?,
}
  claim (@leader is none) == every option in @options { not option.qualifies }
  claim if @leader is some(best) { wins(@options, @brief.weights, best) }

pub fn appraise(street: Street, candidates: [Candidate], brief: Brief) -> Appraisal {
  claim result.options.size == candidates.size
  claim every i in 0..candidates.size { result.options[i] == assess(street, candidates[i], brief) }

  claim result.brief == brief and result.leader == find_leader(result.options, brief.weights)

  // Whatever the scores and weights, the recommended option leaves no metre of pavement dark.
  claim if result.leader is some(best) { is_bright_enough(street, candidates[best], brief) }

  // And a recommendation is withheld only if every candidate would leave some.
  claim if result.leader is none {
    every candidate in candidates { not is_bright_enough(street, candidate, brief) }
  }

  options = candidates.map(candidate => assess(street, candidate, brief))
  leader = find_leader(options, brief.weights)
  Appraisal { brief, options, leader }
}

pub fn Appraisal.tally(self, option: Option) -> Tally {
  claim result == Tally(option.scores, @brief.weights)

  // While the weights add up to 100, a contribution is exactly a score's percentage of a weight.
  claim if weight_sum(@brief.weights) == 100 {
    every criterion: Criterion {
      result.contributions.at(criterion).units
        == @brief.weights.at(criterion) * option.scores.at(criterion)
    }
  }

  option.tally(@brief.weights)
}

pub fn Appraisal.recommended(self) -> read Option? {
  claim (result is none) == (@leader is none)
  claim if @leader is some(best) { result == @options[best] }

  @options[try @leader]
}

// The options that qualify, from the best to the worst.
pub fn Appraisal.ranking(self) -> List<Option> {
  claim is_permutation(result, @options.filter(option => option.qualifies))
  claim every later in 0..result.size {
    every earlier in 0..later {
      not is_better(result[later], result[earlier], @brief.weights)
    }
  }

  // The headline names the leader, and the sentence under it gives the points of the first here.
  claim if @leader is some(best) { result.first() == @options[best] } else { result.is_empty() }

  // Sorting them all would give the same order, but would choose a leader a second time. Starting
  // from the recommended one is what proves that it's first, even among those that can't be parted.
  best = @leader else return []
  var rest = (@options[..best] + @options[best + 1..]).filter(option => option.qualifies)

  // The weights are at most 100, so no comparison overflows, and the sort has a valid order.
  prove every a in rest {
    every b in rest { outranks(a, b, @brief.weights) returns _ }
  }

  rest.sort_with((a, b) => outranks(a, b, @brief.weights))
  prove rest.sorted((a, b) => outranks(a, b, @brief.weights))
  prove every rival in rest { not is_better(rival, @options[best], @brief.weights) }
  [@options[best]] + rest
}

pub spec fn Appraisal.has_distinct_names(self) -> Bool {
  @options.all_distinct(option => option.name)
}

// An option that's ruled out has no place.
pub fn Appraisal.place_of(self, option: Option) -> Int? {
  claim if @has_distinct_names() and @options.has(option) {
    (result is not none) == option.qualifies
  }

  claim if @has_distinct_names() and @options.has(option) and result is some(place) {
    @ranking().get(place - 1) == option
  }

  1 + (try @ranking().find_where(other => other.name == option.name))
}

pub fn Appraisal.best_first(self) -> List<Option> {
  // The report lists every option once.
  claim is_permutation(result, @options)
  claim @ranking().is_prefix_of(result)

  @ranking() + @ruled_out()
}

pub fn Appraisal.ruled_out(self) -> List<Option> { @options.filter(option => not option.qualifies) }

pub fn Appraisal.has_mixture(self) -> Bool { @options.any(option => option.candidate.is_mixed()) }

pub fn Appraisal.has_scheme(self) -> Bool { @options.any(option => option.candidate.is_scheme) }

// Each lantern that any option uses, once, from the best option's down.
pub fn Appraisal.lanterns(self) -> List<Lantern> {
  var found = List<Lantern>()
  for option in @best_first() {
    for lantern in [option.candidate.lanterns.main]
        + option.candidate.lanterns.others.map(other => other.lantern) {
      if not found.has(lantern) { found.push(lantern) }
    }
  }

  found
}
