// Proves that changing one lantern or scheme leaves the other options' scores alone. None of this
// runs.
part of project

// After a lantern or a scheme is ticked, unticked, added, edited or deleted, every other lantern
// that was an option is still there, with the same figures, scores and points.
pub proof fn the_others_keep_their_scores(
  before: Project,
  after: Project,
  name: Str,
  other_name: Str?,
) {
  require differ_only_in_lantern(before, after, name, other_name)

  claim if before.appraisal() returns was and after.appraisal() returns now {
    every option in was.options {
      option.candidate.is_scheme
        or option.name == name
        or other_name == option.name
        or (now.options.has(option) and now.tally(option) == was.tally(option))
    }
  }
}

// So is every other scheme, unless one of its own lanterns was edited.
pub proof fn a_scheme_keeps_its_scores(before: Project, after: Project, scheme: Scheme) {
  require after.streets == before.streets
    and after.chosen == before.chosen
    and after.brief == before.brief
  require scheme.street == before.street().name
    and before.schemes.has(scheme)
    and after.schemes.has(scheme)
  require every was in before.catalogue {
    not scheme.uses(was.lantern.name)
      or any listing in after.catalogue { listing.lantern == was.lantern }
  }

  claim if before.appraisal() returns was and after.appraisal() returns now {
    every option in was.options {
      option.name != scheme.name
        or (now.options.has(option) and now.tally(option) == was.tally(option))
    }
  }

  spec names = scheme.lanterns()
  prove lantern_named(before.catalogue, names.main) == lantern_named(after.catalogue, names.main)
  prove every other in names.others {
    lantern_named(before.catalogue, other.lantern) == lantern_named(after.catalogue, other.lantern)
  }

  spec (first, second) = (look_up(scheme, before.catalogue), look_up(scheme, after.catalogue))
  prove every i in 0..names.others.size { first.lanterns.others[i] == second.lanterns.others[i] }
  prove look_up(scheme, before.catalogue) == look_up(scheme, after.catalogue)
  prove every candidate: Candidate {
    not before.has_ticked(candidate)
      or candidate.name != scheme.name
      or (scheme.is_ticked and candidate == look_up(scheme, before.catalogue))
  }

  prove every candidate: Candidate {
    not before.has_ticked(candidate) or candidate.name != scheme.name or after.has_ticked(candidate)
  }
}
