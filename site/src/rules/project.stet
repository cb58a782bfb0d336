// Everything that the engineer has entered, which is what the page saves. This file has the type
// and the rules that it always keeps. The ways to change it and to appraise it are in its parts.
part project/streets, project/columns, project/lanterns, project/schemes, project/name_checks
part project/candidates, project/score_proofs

import json { Json }
import ./appraisal { Appraisal, appraise }
import ./brief { Brief }
import ./candidate { Candidate }
import ./catalogue { Listing, find_lantern, has_lanterns_of, lantern_named, look_up }
import ./lantern { Lantern }
import ./names { read_alike }
import ./option { Option, assess, is_bright_enough, lights_both_ends }
import ./scheme {
  Scheme, a_scheme_fits_without_a_column, differ_only_in_others, lanterns_move_with_their_columns,
}
import ./street { Column, Layout, Street, StreetName }

// Who the report is to and from.
pub data Cover {
  committee: Text = "Highways Committee",
  author: Text = "Borough Lighting Engineer",
}

pub type Project {
  pub readonly streets: List<Street>,
  pub readonly chosen: Int,
  pub readonly catalogue: List<Listing>,
  // These are every street's, oldest first.
  pub readonly schemes: List<Scheme> = [],
  pub brief: Brief,
  pub cover: Cover = Cover {},
}
  claim 0 <= @chosen < @streets.size
  // A report that names a lantern or a street can only mean one.
  // allow(slow-guard): This list is entered by hand, so it stays short.
  claim every later in 0..@streets.size {
    every earlier in 0..later { @streets[earlier].name != @streets[later].name }
  }
  // allow(slow-guard): So is this one.
  claim every later in 0..@catalogue.size {
    every earlier in 0..later {
      @catalogue[earlier].lantern.name != @catalogue[later].lantern.name
    }
  }
  // Every column of a scheme has exactly one lantern, which is in the catalogue.
  // allow(slow-guard): Schemes are entered by hand too.
  claim every scheme in @schemes {
    has_lanterns_of(@catalogue, scheme) and any street in @streets { scheme.fits(street) }
  }
  // No scheme has the name of another option on its street.
  // allow(slow-guard): Both lists are short.
  claim every scheme in @schemes {
    every listing in @catalogue { listing.lantern.name != scheme.name }
  }
  // allow(slow-guard): The list is short.
  claim every later in 0..@schemes.size {
    every earlier in 0..later {
      @schemes[earlier].street != @schemes[later].street
        or @schemes[earlier].name != @schemes[later].name
    }
  }

pub Project is Json

// What was being edited is no longer there under its name.
pub data Gone {}

pub fn Project.new(street: Street, brief: Brief) -> Project {
  Project { streets: [street], chosen: 0, catalogue: [], brief }
}

// Reading checks the claims above. A scheme's name also has to be one that its form would take.
pub fn Project.from_file(text: Str) -> Project? {
  project = try json.try_decode<Project>(text)
  for scheme in project.schemes {
    project.check_scheme_name(scheme, scheme.name) catch _ { return none }
  }

  project
}

pub fn Project.street(self) -> read Street { @streets[@chosen] }

// The schemes of the chosen street, oldest first.
pub fn Project.schemes_here(self) -> List<Scheme> {
  @schemes.filter(scheme => scheme.street == @street().name)
}

// A change to a street or a scheme leaves the lanterns and the brief alone.
spec fn keeps_the_rest(before: Project, after: Project) -> Bool {
  after.catalogue == before.catalogue and after.brief == before.brief
}
