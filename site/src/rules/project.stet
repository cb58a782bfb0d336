// Everything that the engineer has entered, which is what the page saves.
import ./appraisal { Appraisal, appraise }
import ./lantern { Lantern }
import ./option { Brief }
import ./street { Street }

pub data Listing { lantern: Lantern, is_candidate: Bool }

pub type Project {
  pub readonly streets: List<Street>,
  pub readonly chosen: Int,
  pub readonly catalogue: List<Listing>,
  pub brief: Brief,
}
  claim 0 <= @chosen < @streets.size

pub fn Project.new(
  take streets: List<Street>,
  take catalogue: List<Listing>,
  brief: Brief,
) -> Project {
  require not streets.is_empty()

  Project { streets, chosen: 0, catalogue, brief }
}

pub fn Project.street(self) -> read Street { @streets[@chosen] }

pub fn Project.choose_street(edit self, name: Str) {
  @chosen = @streets.find_where(street => street.name == name) else return
}

pub fn Project.candidates(self) -> List<Lantern> {
  @catalogue.filter(listing => listing.is_candidate).map(listing => listing.lantern)
}

pub fn Project.appraisal(self) -> Appraisal { appraise(@street(), @candidates(), @brief) }
