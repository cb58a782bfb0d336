// Everything that the engineer has entered, which is what the page saves.
import fields
import json { Json }
import ./appraisal { Appraisal, appraise }
import ./candidate { Candidate }
import ./lantern { Lantern }
import ./names { read_alike }
import ./option { Brief, assess, is_bright_enough, lights_both_ends }
import ./street { Layout, Street, StreetName }

pub data Listing { lantern: Lantern, is_candidate: Bool }

pub Listing is fields.Fields

// Who the report is to and from.
pub data Cover {
  committee: Text = "Highways Committee",
  author: Text = "Borough Lighting Engineer",
}

pub type Project {
  pub readonly streets: List<Street>,
  pub readonly chosen: Int,
  pub readonly catalogue: List<Listing>,
  pub brief: Brief,
  pub cover: Cover = Cover {},
}
  claim 0 <= @chosen < @streets.size
  // A report that names a lantern or a street can only mean one.
  // allow(slow-guard): This list is entered by hand, so it stays short.
  claim every later in 0..@streets.size {
    every earlier in 0..later { @streets[earlier].name != @streets[later].name }
  }
  // allow(slow-guard): So is this one.
  claim every later in 0..@catalogue.size {
    every earlier in 0..later {
      @catalogue[earlier].lantern.name != @catalogue[later].lantern.name
    }
  }

pub Project is Json

pub data NameTaken {}

// What was being edited is no longer there under its name.
pub data Gone {}

pub fn Project.new(street: Street, brief: Brief) -> Project {
  Project { streets: [street], chosen: 0, catalogue: [], brief }
}

pub fn Project.street(self) -> read Street { @streets[@chosen] }

pub fn Project.choose_street(edit self, name: Str) {
  claim identical(@streets, old @streets) and keeps_the_rest(old self, self)
  claim every street in @streets { street.name != name or @streets[@chosen] == street }

  @chosen = @find_street(name) else return
}

// A change to the streets leaves the lanterns and the brief alone.
spec fn keeps_the_rest(before: Project, after: Project) -> Bool {
  after.catalogue == before.catalogue and after.brief == before.brief
}

fn Project.find_street(self, name: Str) -> Int? {
  @streets.find_where(street => street.name == name)
}

fn Project.check_street_name(self, name: Str, replaces: Str? = none) {
  for street in @streets {
    if replaces != street.name and read_alike(street.name, name) { fail NameTaken {} }
  }
}

pub fn Project.add_street(edit self, street: Street) {
  claim keeps_the_rest(old self, self)
  claim fails == any other in old @streets { read_alike(other.name, street.name) }
  claim if fails {
    identical(self, old self)
  } else {
    @streets == old @streets + [street] and @streets[@chosen] == street
  }

  @check_street_name(street.name)
  @streets.push(street)
  @chosen = @streets.size - 1
}

// A street that replaces another keeps its columns, and one that replaces none starts without any.
pub fn Project.save_street(edit self, name: StreetName, layout: Layout, replaces: Str? = none) {
  claim keeps_the_rest(old self, self) and @streets.size >= old @streets.size
  claim if fails {
    identical(self, old self)
  } else {
    any street in @streets { street.name == name and street.layout == layout }
  }

  claim if succeeds {
    every other in old @streets { replaces == other.name or not read_alike(other.name, name) }
  }

  // An edit never adds a street, or chooses another.
  claim replaces is none or (@streets.size == old @streets.size and @chosen == old @chosen)
  claim every i, was in old @streets {
    if replaces == was.name { @streets[i].columns == was.columns } else { @streets[i] == was }
  }

  old_name = replaces else return @add_street(Street(name, layout))
  index = @find_street(old_name) else fail Gone {}
  @check_street_name(name, replaces: replaces)
  @streets[index].set_layout(layout)
  @streets[index].name = name
}

// The last street stays, so that there's always one to appraise.
pub fn Project.remove_street(edit self, name: Str) {
  claim keeps_the_rest(old self, self)
  claim every street in old @streets { street.name == name or @streets.has(street) }
  claim old @streets.size == 1 or every street in @streets { street.name != name }

  if @streets.size == 1 { return }
  _ = @streets.remove(@find_street(name) else return)
  @chosen = 0
}

// The street keeps its name, and a change that fails partway leaves it as it was.
pub fn Project.change_columns<E>(edit self, change: fn(edit Street) fails E) fails E {
  claim keeps_the_rest(old self, self) and @chosen == old @chosen
  claim @streets.size == old @streets.size
  claim every i, was in old @streets { i == @chosen or @streets[i] == was }
  claim if fails { identical(self, old self) }

  var changed = copy @street()
  change(edit changed)
  changed.name = @street().name
  @streets[@chosen] = changed
}

// The only listings that differ between these projects are those with one of these names.
spec fn differ_only_in(before: Project, after: Project, name: Str, other_name: Str?) -> Bool {
  after.streets == before.streets
    and after.chosen == before.chosen
    and after.brief == before.brief
    and (every listing in before.catalogue {
      listing.lantern.name == name
        or other_name == listing.lantern.name
        or after.catalogue.has(listing)
    })
    and every listing in after.catalogue {
      listing.lantern.name == name
        or other_name == listing.lantern.name
        or before.catalogue.has(listing)
    }
}

fn Project.check_lantern_name(self, name: Str, replaces: Str? = none) {
  for listing in @catalogue {
    other = listing.lantern.name
    if replaces != other and read_alike(other, name) { fail NameTaken {} }
  }
}

pub fn Project.add_listing(edit self, listing: Listing) {
  claim differ_only_in(old self, self, listing.lantern.name, none)
  claim fails
    == any other in old @catalogue { read_alike(other.lantern.name, listing.lantern.name) }
  claim if fails { identical(self, old self) } else { @catalogue == old @catalogue + [listing] }

  @check_lantern_name(listing.lantern.name)
  @catalogue.push(listing)
}

// A lantern that replaces none is added as a candidate.
pub fn Project.save_lantern(edit self, lantern: Lantern, replaces: Str? = none) {
  claim differ_only_in(old self, self, lantern.name, replaces)
  claim if fails {
    identical(self, old self)
  } else {
    any listing in @catalogue { listing.lantern == lantern }
  }

  // It's refused just when another's name reads like its own, or what it replaces has gone.
  spec is_taken = any other in old @catalogue {
    replaces != other.lantern.name and read_alike(other.lantern.name, lantern.name)
  }

  spec is_found = any other in old @catalogue { replaces == other.lantern.name }
  claim succeeds == (not is_taken and (replaces is none or is_found))

  // An edit never adds a lantern, and each keeps its place and its tick.
  claim replaces is none or @catalogue.size == old @catalogue.size
  claim if succeeds {
    every i, was in old @catalogue {
      @catalogue.get(i)
        == if replaces == was.lantern.name { Listing { ..was, lantern } } else { was }
    }
  }

  old_name = replaces else return @add_listing(Listing { lantern, is_candidate: true })
  index = @find_lantern(old_name) else fail Gone {}
  @check_lantern_name(lantern.name, replaces: replaces)
  @catalogue[index].lantern = lantern
}

pub fn Project.remove_lantern(edit self, name: Str) {
  claim differ_only_in(old self, self, name, none)
  claim every listing in @catalogue { listing.lantern.name != name }

  _ = @catalogue.remove(@find_lantern(name) else return)
}

spec fn Project.is_ticked(self, candidate: Candidate) -> Bool {
  any listing in @catalogue {
    listing.is_candidate and candidate == Candidate.of(listing.lantern)
  }
}

pub fn Project.candidates(self) -> List<Candidate> {
  claim every candidate in result { @is_ticked(candidate) }
  claim every listing in @catalogue {
    not listing.is_candidate or result.has(Candidate.of(listing.lantern))
  }

  claim result.all_distinct(candidate => candidate.name)

  @catalogue.filter(listing => listing.is_candidate).map(listing => Candidate.of(listing.lantern))
}

pub fn Project.set_candidate(edit self, name: Str, is_candidate: Bool) {
  claim differ_only_in(old self, self, name, none)
  claim @catalogue.size == old @catalogue.size
  claim every i, was in old @catalogue {
    @catalogue[i] == if was.lantern.name == name { Listing { ..was, is_candidate } } else { was }
  }

  @catalogue[@find_lantern(name) else return].is_candidate = is_candidate
}

pub fn Project.find_lantern(self, name: Str) -> Int? {
  @catalogue.find_where(listing => listing.lantern.name == name)
}

// This is the appraisal that every screen shows.
pub fn Project.appraisal(self) -> Appraisal {
  spec street = @streets[@chosen]
  claim result.brief == @brief and result.has_distinct_names()

  // Its options are exactly the ticked lanterns, each assessed by itself on the chosen street.
  claim every option in result.options {
    @is_ticked(option.candidate) and option == assess(street, option.candidate, @brief)
  }

  claim every listing in @catalogue {
    not listing.is_candidate
      or any option in result.options { option.candidate == Candidate.of(listing.lantern) }
  }

  // One is recommended whenever any is bright enough, and it's never one that isn't.
  claim if result.recommended() is some(best) { is_bright_enough(street, best.candidate, @brief) }
  claim if result.recommended() is some(best) { lights_both_ends(street, best.candidate, @brief) }
  claim if result.recommended() is none {
    every listing in @catalogue {
      not listing.is_candidate
        or not is_bright_enough(street, Candidate.of(listing.lantern), @brief)
    }
  }

  appraise(@street(), @candidates(), @brief)
}

// After a lantern is ticked, unticked, added, edited or deleted, every other option is still there,
// with the same figures, scores and points.
pub proof fn the_others_keep_their_scores(
  before: Project,
  after: Project,
  name: Str,
  other_name: Str?,
) {
  require differ_only_in(before, after, name, other_name)

  claim if before.appraisal() returns was and after.appraisal() returns now {
    every option in was.options {
      option.name == name
        or other_name == option.name
        or (now.options.has(option) and now.tally(option) == was.tally(option))
    }
  }
}
