// What could light the chosen street, and the appraisal of those that are ticked.
part of project

// All that could light the chosen street, ticked or not.
pub fn Project.on_offer(self) -> List<Candidate> {
  @catalogue.map(listing => Candidate.of(listing.lantern))
    + @schemes_here().map(scheme => look_up(scheme, @catalogue))
}

// It's a ticked lantern, or a ticked scheme of the chosen street.
spec fn Project.has_ticked(self, candidate: Candidate) -> Bool {
  (any listing in @catalogue {
    listing.is_ticked and candidate == Candidate.of(listing.lantern)
  })
    or any scheme in @schemes {
      scheme.is_ticked
        and scheme.street == @streets[@chosen].name
        and candidate == look_up(scheme, @catalogue)
    }
}

pub fn Project.ticked_candidates(self) -> List<Candidate> {
  claim every candidate: Candidate { result.has(candidate) == @has_ticked(candidate) }
  claim result.all_distinct(candidate => candidate.name)

  // Schemes follow the lanterns.
  claim every i in 1..result.size { result[i].is_scheme or not result[i - 1].is_scheme }

  lanterns = @catalogue.filter(listing => listing.is_ticked)
  schemes = @schemes.filter(scheme => scheme.is_ticked and scheme.street == @street().name)
  lanterns.map(listing => Candidate.of(listing.lantern))
    + schemes.map(scheme => look_up(scheme, @catalogue))
}

// This is the appraisal that every screen shows.
pub fn Project.appraisal(self) -> Appraisal {
  spec street = @streets[@chosen]
  claim result.brief == @brief and result.has_distinct_names()

  // Its options are exactly what's ticked, each assessed by itself on the chosen street.
  claim every option in result.options {
    @has_ticked(option.candidate) and option == assess(street, option.candidate, @brief)
  }

  claim every candidate: Candidate {
    not @has_ticked(candidate) or any option in result.options { option.candidate == candidate }
  }

  // One is recommended whenever any is bright enough, and it's never one that isn't.
  claim if result.recommended() is some(best) { is_bright_enough(street, best.candidate, @brief) }
  claim if result.recommended() is some(best) { lights_both_ends(street, best.candidate, @brief) }
  claim if result.recommended() is none {
    every candidate: Candidate {
      not @has_ticked(candidate) or not is_bright_enough(street, candidate, @brief)
    }
  }

  appraise(@street(), @ticked_candidates(), @brief)
}

// How a scheme would do if it were saved. It's none if one of its lanterns has gone.
pub fn Project.preview(self, scheme: Scheme, street: Street) -> Option? {
  if not has_lanterns_of(@catalogue, scheme) { return none }
  assess(street, look_up(scheme, @catalogue), @brief)
}
