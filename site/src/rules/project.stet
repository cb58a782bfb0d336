// Everything that the engineer has entered, which is what the page saves.
import fields
import ./appraisal { Appraisal, appraise }
import ./lantern { Lantern }
import ./option { Brief }
import ./street { Street }

pub const max_lanterns = 30

pub data Listing { lantern: Lantern, is_candidate: Bool }

pub Listing is fields.Fields

pub type Project {
  pub readonly streets: List<Street>,
  pub readonly chosen: Int,
  pub readonly catalogue: List<Listing>,
  pub brief: Brief,
}
  claim 0 <= @chosen < @streets.size

pub fn Project.new(
  take streets: List<Street>,
  take catalogue: List<Listing>,
  brief: Brief,
) -> Project {
  require not streets.is_empty()

  Project { streets, chosen: 0, catalogue, brief }
}

pub fn Project.street(self) -> read Street { @streets[@chosen] }

pub fn Project.choose_street(edit self, name: Str) {
  @chosen = @streets.find_where(street => street.name == name) else return
}

pub fn Project.candidates(self) -> List<Lantern> {
  @catalogue.filter(listing => listing.is_candidate).map(listing => listing.lantern)
}

pub fn Project.set_candidate(edit self, name: Str, is_candidate: Bool) {
  @catalogue[@find_lantern(name) else return].is_candidate = is_candidate
}

fn Project.find_lantern(self, name: Str) -> Int? {
  @catalogue.find_where(listing => listing.lantern.name == name)
}

pub fn Project.appraisal(self) -> Appraisal { appraise(@street(), @candidates(), @brief) }
