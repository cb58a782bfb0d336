// Everything that the engineer has entered, which is what the page saves.
import json { Json }
import ./appraisal { Appraisal, appraise }
import ./candidate { Candidate }
import ./catalogue { Listing, find_lantern, has_lanterns_of, lantern_named, look_up }
import ./lantern { Lantern }
import ./names { read_alike }
import ./option { Brief, Option, assess, is_bright_enough, lights_both_ends }
import ./scheme { Scheme, a_scheme_fits_without_a_column, lanterns_move_with_their_columns }
import ./street { Column, Layout, Street, StreetName }

// Who the report is to and from.
pub data Cover {
  committee: Text = "Highways Committee",
  author: Text = "Borough Lighting Engineer",
}

pub type Project {
  pub readonly streets: List<Street>,
  pub readonly chosen: Int,
  pub readonly catalogue: List<Listing>,
  // These are every street's, oldest first.
  pub readonly schemes: List<Scheme> = [],
  pub brief: Brief,
  pub cover: Cover = Cover {},
}
  claim 0 <= @chosen < @streets.size
  // A report that names a lantern or a street can only mean one.
  // allow(slow-guard): This list is entered by hand, so it stays short.
  claim every later in 0..@streets.size {
    every earlier in 0..later { @streets[earlier].name != @streets[later].name }
  }
  // allow(slow-guard): So is this one.
  claim every later in 0..@catalogue.size {
    every earlier in 0..later {
      @catalogue[earlier].lantern.name != @catalogue[later].lantern.name
    }
  }
  // Every column of a scheme has exactly one lantern, which is in the catalogue.
  // allow(slow-guard): Schemes are entered by hand too.
  claim every scheme in @schemes {
    has_lanterns_of(@catalogue, scheme) and any street in @streets { scheme.fits(street) }
  }
  // No scheme has the name of another option on its street.
  // allow(slow-guard): Both lists are short.
  claim every scheme in @schemes {
    every listing in @catalogue { listing.lantern.name != scheme.name }
  }
  // allow(slow-guard): The list is short.
  claim every later in 0..@schemes.size {
    every earlier in 0..later {
      @schemes[earlier].street != @schemes[later].street
        or @schemes[earlier].name != @schemes[later].name
    }
  }

pub Project is Json

pub data NameTaken {}

// A lantern and a scheme can't have names that read alike either.
pub data NameOfLantern {}
pub data NameOfScheme { street: Text }

// These schemes use a lantern, so it can't be deleted.
pub data InUse { schemes: List<Scheme> }

// What was being edited is no longer there under its name.
pub data Gone {}

pub fn Project.new(street: Street, brief: Brief) -> Project {
  Project { streets: [street], chosen: 0, catalogue: [], brief }
}

// Reading checks the claims above. A scheme's name also has to be one that its form would take.
pub fn Project.from_file(text: Str) -> Project? {
  project = try json.try_decode<Project>(text)
  for scheme in project.schemes {
    project.check_scheme_name(scheme, scheme.name) catch _ { return none }
  }

  project
}

pub fn Project.street(self) -> read Street { @streets[@chosen] }

pub fn Project.choose_street(edit self, name: Str) {
  claim identical(@streets, old @streets) and keeps_the_rest(old self, self)
  claim @schemes == old @schemes
  claim every street in @streets { street.name != name or @streets[@chosen] == street }

  @chosen = @find_street(name) else return
}

// A change to the streets leaves the lanterns and the brief alone.
spec fn keeps_the_rest(before: Project, after: Project) -> Bool {
  after.catalogue == before.catalogue and after.brief == before.brief
}

fn Project.find_street(self, name: Str) -> Int? {
  @streets.find_where(street => street.name == name)
}

fn Project.check_street_name(self, name: Str, replaces: Str? = none) {
  for street in @streets {
    if replaces != street.name and read_alike(street.name, name) { fail NameTaken {} }
  }
}

pub fn Project.add_street(edit self, street: Street) {
  claim keeps_the_rest(old self, self) and @schemes == old @schemes
  claim fails == any other in old @streets { read_alike(other.name, street.name) }
  claim if fails {
    identical(self, old self)
  } else {
    @streets == old @streets + [street] and @streets[@chosen] == street
  }

  @check_street_name(street.name)
  @streets.push(street)
  @chosen = @streets.size - 1
}

// A street that replaces another keeps its columns, and one that replaces none starts without any.
pub fn Project.save_street(edit self, name: StreetName, layout: Layout, replaces: Str? = none) {
  claim keeps_the_rest(old self, self) and @streets.size >= old @streets.size
  claim if fails {
    identical(self, old self)
  } else {
    any street in @streets { street.name == name and street.layout == layout }
  }

  claim if succeeds {
    every other in old @streets { replaces == other.name or not read_alike(other.name, name) }
  }

  // An edit never adds a street, or chooses another.
  claim replaces is none or (@streets.size == old @streets.size and @chosen == old @chosen)
  claim every i, was in old @streets {
    if replaces == was.name { @streets[i].columns == was.columns } else { @streets[i] == was }
  }

  // Its schemes stay with it.
  claim if succeeds {
    @schemes == (old @schemes).map(it => if replaces == it.street {
      Scheme { ..it, street: name }
    } else {
      it
    })
  }

  old_name = replaces else return @add_street(Street(name, layout))
  index = @find_street(old_name) else fail Gone {}
  @check_street_name(name, replaces: replaces)
  @streets[index].set_layout(layout)
  @streets[index].name = name
  @schemes =
    @schemes.map(it => if it.street == old_name { Scheme { ..it, street: name } } else { it })
}

// The last street stays, so that there's always one to appraise.
pub fn Project.remove_street(edit self, name: Str) {
  claim keeps_the_rest(old self, self)
  claim every street in old @streets { street.name == name or @streets.has(street) }
  claim old @streets.size == 1 or every street in @streets { street.name != name }

  // Its schemes go with it, and no others do.
  claim every scheme in old @schemes { scheme.street == name or @schemes.has(scheme) }

  if @streets.size == 1 { return }
  _ = @streets.remove(@find_street(name) else return)
  @chosen = 0
  @schemes = @schemes.filter(scheme => scheme.street != name)
}

// A change to the chosen street's columns leaves all else alone, apart from that street's schemes.
spec fn differ_only_in_columns(before: Project, after: Project) -> Bool {
  keeps_the_rest(before, after)
    and after.chosen == before.chosen
    and after.streets.size == before.streets.size
    and after.street().name == before.street().name
    and after.street().layout == before.street().layout
    and (every i, was in before.streets { i == before.chosen or after.streets[i] == was })
    and after.schemes.size == before.schemes.size
    and every i, was in before.schemes {
      after.schemes[i]
        == if was.street == before.street().name {
          Scheme { ..was, others: after.schemes[i].others }
        } else {
          was
        }
    }
}

// Either all the columns are added, or none is.
pub fn Project.add_columns(edit self, columns: [Column]) {
  claim differ_only_in_columns(old self, self) and @schemes == old @schemes
  claim if fails {
    identical(self, old self)
  } else {
    @street().columns == (old self).street().columns + columns
  }

  // A new column gets the main lantern, whatever stood there before.
  claim if succeeds {
    every scheme in @schemes {
      scheme.street != @street().name
        or every column in columns { scheme.lantern_on(column) == scheme.main }
    }
  }

  var changed = copy @street()
  for column in columns { changed.add(column) }
  @streets[@chosen] = changed
}

pub fn Project.move_column(edit self, from: Column, to: Column) {
  spec street = (old self).street()
  claim differ_only_in_columns(old self, self) and @street().columns.size == street.columns.size
  claim if fails {
    identical(self, old self)
  } else {
    every i, was in street.columns {
      @street().columns[i] == if was == from { to } else { was }
    }
  }

  // Every column keeps its lantern, wherever it now stands.
  claim every i, was in old @schemes {
    was.street != street.name or every entry, column in street.columns {
      @schemes[i].lantern_on(@street().columns[entry]) == was.lantern_on(column)
    }
  }

  name = copy @street().name
  @streets[@chosen].move(from, to)
  spec moved = @streets[@chosen]
  prove every it in @schemes {
    it.street != name
      or (it.with_column_moved(from, to).fits(moved) and every entry, column in street.columns {
        it.with_column_moved(from, to).lantern_on(moved.columns[entry]) == it.lantern_on(column)
      })
  } by {
    if it.street == name {
      lanterns_move_with_their_columns(it, street, moved, from, to)
    }
  }

  @schemes = @schemes.map(it => if it.street == name { it.with_column_moved(from, to) } else { it })
}

pub fn Project.remove_column(edit self, column: Column) {
  claim differ_only_in_columns(old self, self)
  claim every other: Column {
    @street().columns.has(other) == (other != column and (old self).street().columns.has(other))
  }

  // Every other column keeps its lantern.
  claim every i, was in old @schemes {
    every other: Column {
      other == column or @schemes[i].lantern_on(other) == was.lantern_on(other)
    }
  }

  name = copy @street().name
  spec before = @streets[@chosen]
  @streets[@chosen].remove(column)
  spec after = @streets[@chosen]
  prove every it in @schemes { it.street != name or it.without_column(column).fits(after) } by {
    if it.street == name { a_scheme_fits_without_a_column(it, before, after, column) }
  }

  @schemes = @schemes.map(it => if it.street == name { it.without_column(column) } else { it })
}

// The only listings that differ between these projects are those with one of these names.
spec fn differ_only_in(before: Project, after: Project, name: Str, other_name: Str?) -> Bool {
  after.streets == before.streets
    and after.chosen == before.chosen
    and after.brief == before.brief
    and (every listing in before.catalogue {
      listing.lantern.name == name
        or other_name == listing.lantern.name
        or after.catalogue.has(listing)
    })
    and every listing in after.catalogue {
      listing.lantern.name == name
        or other_name == listing.lantern.name
        or before.catalogue.has(listing)
    }
}

// Another lantern's name reads like this one, or that of any street's scheme does.
spec fn Project.is_taken(self, name: Str, replaces: Str?) -> Bool {
  (any other in @catalogue {
    replaces != other.lantern.name and read_alike(other.lantern.name, name)
  }) or any scheme in @schemes { read_alike(name, scheme.name) }
}

fn Project.check_lantern_name(self, name: Str, replaces: Str? = none) {
  for listing in @catalogue {
    other = listing.lantern.name
    if replaces != other and read_alike(other, name) { fail NameTaken {} }
  }

  for scheme in @schemes {
    if read_alike(name, scheme.name) { fail NameOfScheme { street: scheme.street } }
  }
}

pub fn Project.add_listing(edit self, listing: Listing) {
  claim differ_only_in(old self, self, listing.lantern.name, none) and @schemes == old @schemes
  claim fails == (old self).is_taken(listing.lantern.name, none)
  claim if fails { identical(self, old self) } else { @catalogue == old @catalogue + [listing] }

  @check_lantern_name(listing.lantern.name)
  @catalogue.push(listing)
}

// A lantern that replaces none is added as a candidate.
pub fn Project.save_lantern(edit self, lantern: Lantern, replaces: Str? = none) {
  claim differ_only_in(old self, self, lantern.name, replaces)
  claim if fails {
    identical(self, old self)
  } else {
    any listing in @catalogue { listing.lantern == lantern }
  }

  // It's refused just when another's name reads like its own, or what it replaces has gone.
  spec is_taken = (old self).is_taken(lantern.name, replaces)
  spec is_found = any other in old @catalogue { replaces == other.lantern.name }
  claim succeeds == (not is_taken and (replaces is none or is_found))

  // An edit never adds a lantern, and each keeps its place and its tick.
  claim replaces is none or @catalogue.size == old @catalogue.size
  claim if succeeds {
    every i, was in old @catalogue {
      @catalogue.get(i)
        == if replaces == was.lantern.name { Listing { ..was, lantern } } else { was }
    }
  }

  // Each column of each scheme keeps its lantern, under the new name if it has one.
  claim @schemes.size == old @schemes.size
  claim if succeeds {
    every i, was in old @schemes {
      every column: Column {
        @schemes[i].lantern_on(column)
          == if replaces == was.lantern_on(column) { lantern.name } else { was.lantern_on(column) }
      }
    }
  }

  claim every i, was in old @schemes {
    @schemes[i] == Scheme { ..was, main: @schemes[i].main, others: @schemes[i].others }
  }

  // A scheme that doesn't use it is just as it was.
  claim every i, was in old @schemes {
    (replaces is some(name) and was.uses(name)) or @schemes[i] == was
  }

  old_name = replaces else return @add_listing(Listing { lantern, is_candidate: true })
  index = find_lantern(@catalogue, old_name) else fail Gone {}
  @check_lantern_name(lantern.name, replaces: replaces)
  @catalogue[index].lantern = lantern
  @schemes = @schemes.map(scheme => scheme.with_lantern_renamed(old_name, lantern.name))
}

pub fn Project.check_unused(self, lantern: Str) {
  schemes = @schemes.filter(scheme => scheme.uses(lantern))
  if not schemes.is_empty() { fail InUse { schemes } }
}

pub fn Project.remove_lantern(edit self, name: Str) {
  claim differ_only_in(old self, self, name, none) and @schemes == old @schemes
  claim fails == any scheme in old @schemes { scheme.uses(name) }
  claim if fails {
    identical(self, old self)
  } else {
    every listing in @catalogue { listing.lantern.name != name }
  }

  @check_unused(name)
  _ = @catalogue.remove(find_lantern(@catalogue, name) else return)
}

pub fn Project.set_candidate(edit self, name: Str, is_candidate: Bool) {
  claim differ_only_in(old self, self, name, none) and @schemes == old @schemes
  claim @catalogue.size == old @catalogue.size
  claim every i, was in old @catalogue {
    @catalogue[i] == if was.lantern.name == name { Listing { ..was, is_candidate } } else { was }
  }

  @catalogue[find_lantern(@catalogue, name) else return].is_candidate = is_candidate
}

fn Project.find_scheme(self, street: Str, name: Str) -> Int? {
  @schemes.find_where(scheme => scheme.is_called(street, name))
}

// The only schemes that differ between these projects are that street's with one of these names.
spec fn differ_only_in_scheme(
  before: Project,
  after: Project,
  street: Str,
  name: Str,
  other_name: Str?,
) -> Bool {
  keeps_the_rest(before, after)
    and after.streets == before.streets
    and after.chosen == before.chosen
    and every scheme in before.schemes {
      (scheme.street == street and (scheme.name == name or other_name == scheme.name))
        or after.schemes.has(scheme)
    }
}

// A scheme that replaces another keeps its place, and one that replaces none comes last.
pub fn Project.save_scheme(edit self, scheme: Scheme, replaces: Str? = none) {
  claim differ_only_in_scheme(old self, self, scheme.street, scheme.name, replaces)
  claim if fails {
    identical(self, old self)
  } else if replaces is some(name) {
    @schemes
      == (old @schemes).map(it => if it.is_called(scheme.street, name) { scheme } else { it })
  } else {
    @schemes == old @schemes + [scheme]
  }

  // It's refused just when its name reads like another option's, or something that it needs has
  // gone.
  spec is_taken = (any listing in old @catalogue { read_alike(listing.lantern.name, scheme.name) })
    or any other in old @schemes {
      other.street == scheme.street
        and replaces != other.name
        and read_alike(other.name, scheme.name)
    }

  spec is_found = any other in old @schemes {
    other.street == scheme.street and replaces == other.name
  }

  spec is_whole = has_lanterns_of(old @catalogue, scheme)
    and any street in old @streets { scheme.fits(street) }
  claim succeeds == (is_whole and not is_taken and (replaces is none or is_found))

  if not has_lanterns_of(@catalogue, scheme) or not @streets.any(street => scheme.fits(street)) {
    fail Gone {}
  }

  if replaces is some(old_name) {
    index = @find_scheme(scheme.street, old_name) else fail Gone {}
    @check_scheme_name(scheme, replaces)
    @schemes[index] = scheme
  } else {
    @check_scheme_name(scheme, replaces)
    @schemes.push(scheme)
  }
}

fn Project.check_scheme_name(self, scheme: Scheme, replaces: Str?) {
  for listing in @catalogue {
    if read_alike(listing.lantern.name, scheme.name) { fail NameOfLantern {} }
  }

  for other in @schemes {
    is_rival = other.street == scheme.street and replaces != other.name
    if is_rival and read_alike(other.name, scheme.name) { fail NameTaken {} }
  }
}

pub fn Project.remove_scheme(edit self, street: Str, name: Str) {
  claim differ_only_in_scheme(old self, self, street, name, none)
  claim every scheme in @schemes {
    not scheme.is_called(street, name) and (old @schemes).has(scheme)
  }

  _ = @schemes.remove(@find_scheme(street, name) else return)
}

pub fn Project.tick_scheme(edit self, street: Str, name: Str, is_candidate: Bool) {
  claim differ_only_in_scheme(old self, self, street, name, none)
  claim @schemes.size == old @schemes.size
  claim every i, was in old @schemes {
    @schemes[i] == if was.is_called(street, name) { Scheme { ..was, is_candidate } } else { was }
  }

  @schemes[@find_scheme(street, name) else return].is_candidate = is_candidate
}

// The schemes of the chosen street, oldest first.
pub fn Project.schemes_here(self) -> List<Scheme> {
  @schemes.filter(scheme => scheme.street == @street().name)
}

// All that could light the chosen street, ticked or not.
pub fn Project.on_offer(self) -> List<Candidate> {
  @catalogue.map(listing => Candidate.of(listing.lantern))
    + @schemes_here().map(scheme => look_up(scheme, @catalogue))
}

// It's a ticked lantern, or a ticked scheme of the chosen street.
spec fn Project.is_ticked(self, candidate: Candidate) -> Bool {
  (any listing in @catalogue {
    listing.is_candidate and candidate == Candidate.of(listing.lantern)
  })
    or any scheme in @schemes {
      scheme.is_candidate
        and scheme.street == @streets[@chosen].name
        and candidate == look_up(scheme, @catalogue)
    }
}

pub fn Project.candidates(self) -> List<Candidate> {
  claim every candidate: Candidate { result.has(candidate) == @is_ticked(candidate) }
  claim result.all_distinct(candidate => candidate.name)

  // Schemes follow the lanterns.
  claim every i in 1..result.size { result[i].is_scheme or not result[i - 1].is_scheme }

  lanterns = @catalogue.filter(listing => listing.is_candidate)
  schemes = @schemes.filter(scheme => scheme.is_candidate and scheme.street == @street().name)
  lanterns.map(listing => Candidate.of(listing.lantern))
    + schemes.map(scheme => look_up(scheme, @catalogue))
}

// This is the appraisal that every screen shows.
pub fn Project.appraisal(self) -> Appraisal {
  spec street = @streets[@chosen]
  claim result.brief == @brief and result.has_distinct_names()

  // Its options are exactly what's ticked, each assessed by itself on the chosen street.
  claim every option in result.options {
    @is_ticked(option.candidate) and option == assess(street, option.candidate, @brief)
  }

  claim every candidate: Candidate {
    not @is_ticked(candidate) or any option in result.options { option.candidate == candidate }
  }

  // One is recommended whenever any is bright enough, and it's never one that isn't.
  claim if result.recommended() is some(best) { is_bright_enough(street, best.candidate, @brief) }
  claim if result.recommended() is some(best) { lights_both_ends(street, best.candidate, @brief) }
  claim if result.recommended() is none {
    every candidate: Candidate {
      not @is_ticked(candidate) or not is_bright_enough(street, candidate, @brief)
    }
  }

  appraise(@street(), @candidates(), @brief)
}

// How a scheme would do if it were saved. It's none if one of its lanterns has gone.
pub fn Project.preview(self, scheme: Scheme, street: Street) -> Option? {
  if not has_lanterns_of(@catalogue, scheme) { return none }
  assess(street, look_up(scheme, @catalogue), @brief)
}

// After a lantern or a scheme is ticked, unticked, added, edited or deleted, every other lantern
// that was an option is still there, with the same figures, scores and points.
pub proof fn the_others_keep_their_scores(
  before: Project,
  after: Project,
  name: Str,
  other_name: Str?,
) {
  require differ_only_in(before, after, name, other_name)

  claim if before.appraisal() returns was and after.appraisal() returns now {
    every option in was.options {
      option.candidate.is_scheme
        or option.name == name
        or other_name == option.name
        or (now.options.has(option) and now.tally(option) == was.tally(option))
    }
  }
}

// So is every other scheme, unless one of its own lanterns was edited.
pub proof fn a_scheme_keeps_its_scores(before: Project, after: Project, scheme: Scheme) {
  require after.streets == before.streets
    and after.chosen == before.chosen
    and after.brief == before.brief
  require scheme.street == before.street().name
    and before.schemes.has(scheme)
    and after.schemes.has(scheme)
  require every was in before.catalogue {
    not scheme.uses(was.lantern.name)
      or any listing in after.catalogue { listing.lantern == was.lantern }
  }

  claim if before.appraisal() returns was and after.appraisal() returns now {
    every option in was.options {
      option.name != scheme.name
        or (now.options.has(option) and now.tally(option) == was.tally(option))
    }
  }

  prove lantern_named(before.catalogue, scheme.main) == lantern_named(after.catalogue, scheme.main)
  prove every other in scheme.others {
    lantern_named(before.catalogue, other.lantern) == lantern_named(after.catalogue, other.lantern)
  }

  spec (first, second) = (look_up(scheme, before.catalogue), look_up(scheme, after.catalogue))
  prove every i in 0..scheme.others.size { first.others[i] == second.others[i] }
  prove look_up(scheme, before.catalogue) == look_up(scheme, after.catalogue)
  prove every candidate: Candidate {
    not before.is_ticked(candidate)
      or candidate.name != scheme.name
      or (scheme.is_candidate and candidate == look_up(scheme, before.catalogue))
  }

  prove every candidate: Candidate {
    not before.is_ticked(candidate) or candidate.name != scheme.name or after.is_ticked(candidate)
  }
}
