// Everything that the engineer has entered, which is what the page saves.
import fields
import json { Json }
import ./appraisal { Appraisal, appraise }
import ./lantern { Lantern }
import ./option { Brief }
import ./street { Layout, Street, StreetName }

pub data Listing { lantern: Lantern, is_candidate: Bool }

pub Listing is fields.Fields

// Who the report is to and from.
pub data Cover {
  committee: Text = "Highways Committee",
  author: Text = "Borough Lighting Engineer",
}

pub type Project {
  pub readonly streets: List<Street>,
  pub readonly chosen: Int,
  pub readonly catalogue: List<Listing>,
  pub brief: Brief,
  pub cover: Cover = Cover {},
}
  claim 0 <= @chosen < @streets.size
  // A report that names a lantern or a street can only mean one.
  // allow(slow-guard): This list is entered by hand, so it stays short.
  claim every later in 0..@streets.size {
    every earlier in 0..later { @streets[earlier].name != @streets[later].name }
  }
  // allow(slow-guard): So is this one.
  claim every later in 0..@catalogue.size {
    every earlier in 0..later {
      @catalogue[earlier].lantern.name != @catalogue[later].lantern.name
    }
  }

pub Project is Json

pub data NameTaken {}

pub fn Project.new(street: Street, brief: Brief) -> Project {
  Project { streets: [street], chosen: 0, catalogue: [], brief }
}

pub fn Project.street(self) -> read Street { @streets[@chosen] }

pub fn Project.choose_street(edit self, name: Str) { @chosen = @find_street(name) else return }

fn Project.find_street(self, name: Str) -> Int? {
  @streets.find_where(street => street.name == name)
}

pub fn Project.add_street(edit self, street: Street) {
  if @find_street(street.name) is not none { fail NameTaken {} }
  @streets.push(street)
  @chosen = @streets.size - 1
}

// A street that replaces another keeps its columns, and one that replaces none starts without any.
pub fn Project.save_street(edit self, name: StreetName, layout: Layout, replaces: Str? = none) {
  index = @streets.find_where(street => replaces == street.name)
    else return @add_street(Street(name, layout))

  if @find_street(name) is some(other) and other != index { fail NameTaken {} }
  @streets[index].set_layout(layout)
  @streets[index].name = name
}

// The last street stays, so that there's always one to appraise.
pub fn Project.remove_street(edit self, name: Str) {
  if @streets.size == 1 { return }
  _ = @streets.remove(@find_street(name) else return)
  @chosen = 0
}

// The street keeps its name, and a change that fails partway leaves it as it was.
pub fn Project.change_columns<E>(edit self, change: fn(edit Street) fails E) fails E {
  var changed = copy @street()
  change(edit changed)
  changed.name = @street().name
  @streets[@chosen] = changed
}

pub fn Project.add_listing(edit self, listing: Listing) {
  if @find_lantern(listing.lantern.name) is not none { fail NameTaken {} }
  @catalogue.push(listing)
}

// A lantern that replaces none is added as a candidate.
pub fn Project.save_lantern(edit self, lantern: Lantern, replaces: Str? = none) {
  index = @catalogue.find_where(listing => replaces == listing.lantern.name)
    else return @add_listing(Listing { lantern, is_candidate: true })

  if @find_lantern(lantern.name) is some(other) and other != index { fail NameTaken {} }
  @catalogue[index].lantern = lantern
}

pub fn Project.remove_lantern(edit self, name: Str) {
  _ = @catalogue.remove(@find_lantern(name) else return)
}

pub fn Project.candidates(self) -> List<Lantern> {
  @catalogue.filter(listing => listing.is_candidate).map(listing => listing.lantern)
}

pub fn Project.set_candidate(edit self, name: Str, is_candidate: Bool) {
  @catalogue[@find_lantern(name) else return].is_candidate = is_candidate
}

pub fn Project.find_lantern(self, name: Str) -> Int? {
  @catalogue.find_where(listing => listing.lantern.name == name)
}

pub fn Project.appraisal(self) -> Appraisal { appraise(@street(), @candidates(), @brief) }
