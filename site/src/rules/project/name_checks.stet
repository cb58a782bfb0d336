// Refuses a name that reads like another, for a street, a lantern or a scheme.
part of project

pub data NameTaken {}

// A lantern and a scheme can't have names that read alike either.
pub data NameOfLantern {}
pub data NameOfScheme { street: Text }

fn Project.check_street_name(self, name: Str, replaces: Str? = none) {
  for street in @streets {
    if replaces != street.name and read_alike(street.name, name) { fail NameTaken {} }
  }
}

fn Project.check_lantern_name(self, name: Str, replaces: Str? = none) {
  for listing in @catalogue {
    other = listing.lantern.name
    if replaces != other and read_alike(other, name) { fail NameTaken {} }
  }

  for scheme in @schemes {
    if read_alike(name, scheme.name) { fail NameOfScheme { street: scheme.street } }
  }
}

fn Project.check_scheme_name(self, scheme: Scheme, replaces: Str?) {
  for listing in @catalogue {
    if read_alike(listing.lantern.name, scheme.name) { fail NameOfLantern {} }
  }

  for other in @schemes {
    is_rival = other.street == scheme.street and replaces != other.name
    if is_rival and read_alike(other.name, scheme.name) { fail NameTaken {} }
  }
}
