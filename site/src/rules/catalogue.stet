// The lanterns that the engineer can choose from, and how they're found by name.
import fields
import json { Json }
import ./allocation { Allocation, Fitting }
import ./candidate { Candidate }
import ./lantern { Lantern }
import ./scheme { Scheme }
import ./street { Column }

pub data Listing { lantern: Lantern, is_ticked: Bool }

pub Listing is fields.Fields

// Saved work has an older name for the tick.
pub Listing is Json { is_ticked as "is_candidate" }

pub fn find_lantern(catalogue: [Listing], name: Str) -> Int? {
  catalogue.find_where(listing => listing.lantern.name == name)
}

pub fn is_listed(catalogue: [Listing], name: Str) -> Bool {
  find_lantern(catalogue, name) is not none
}

pub fn lantern_named(catalogue: [Listing], name: Str) -> Lantern {
  proved require is_listed(catalogue, name)

  index = find_lantern(catalogue, name) else panic("it's listed")
  catalogue[index].lantern
}

pub fn has_lanterns_of(catalogue: [Listing], scheme: Scheme) -> Bool {
  is_listed(catalogue, scheme.lanterns().main)
    and scheme.lanterns().others.all(other => is_listed(catalogue, other.lantern))
}

// A scheme with the data that the catalogue now has for its lanterns, ticked or not.
pub fn look_up(scheme: Scheme, catalogue: [Listing]) -> Candidate {
  require has_lanterns_of(catalogue, scheme)

  spec names = scheme.lanterns()
  claim result.name == scheme.name and result.is_scheme and result.lanterns.main.name == names.main
  claim result.lanterns.main == lantern_named(catalogue, names.main)
    and result.lanterns.others.size == names.others.size
  claim every i, other in names.others {
    result.lanterns.others[i]
      == Fitting { column: other.column, lantern: lantern_named(catalogue, other.lantern) }
  }

  claim every column: Column {
    result.lanterns.on(column).name == names.on(column)
      and any listing in catalogue { listing.lantern == result.lanterns.on(column) }
  }

  lanterns = Allocation {
    main: lantern_named(catalogue, scheme.lanterns().main),
    others: scheme.lanterns().others.map(other => Fitting {
      column: other.column,
      lantern: lantern_named(catalogue, other.lantern),
    }),
  }

  Candidate { name: scheme.name, is_scheme: true, lanterns }
}
