// Adding, editing, deleting and ticking the catalogue's lanterns.
part of project

// These schemes use a lantern, so it can't be deleted.
pub data InUse { schemes: List<Scheme> }

// The only listings that differ between these projects are those with one of these names.
spec fn differ_only_in_lantern(
  before: Project,
  after: Project,
  name: Str,
  other_name: Str?,
) -> Bool {
  after.streets == before.streets
    and after.chosen == before.chosen
    and after.brief == before.brief
    and (every listing in before.catalogue {
      listing.lantern.name == name
        or other_name == listing.lantern.name
        or after.catalogue.has(listing)
    })
    and every listing in after.catalogue {
      listing.lantern.name == name
        or other_name == listing.lantern.name
        or before.catalogue.has(listing)
    }
}

// Another lantern's name reads like this one, or that of any street's scheme does.
spec fn Project.is_taken(self, name: Str, replaces: Str?) -> Bool {
  (any other in @catalogue {
    replaces != other.lantern.name and read_alike(other.lantern.name, name)
  }) or any scheme in @schemes { read_alike(name, scheme.name) }
}

pub fn Project.add_listing(edit self, listing: Listing) {
  claim differ_only_in_lantern(old self, self, listing.lantern.name, none)
    and @schemes == old @schemes
  claim fails == (old self).is_taken(listing.lantern.name, none)
  claim if fails { identical(self, old self) } else { @catalogue == old @catalogue + [listing] }

  @check_lantern_name(listing.lantern.name)
  @catalogue.push(listing)
}

// A lantern that replaces none is added with a tick.
pub fn Project.save_lantern(edit self, lantern: Lantern, replaces: Str? = none) {
  claim differ_only_in_lantern(old self, self, lantern.name, replaces)
  claim if fails {
    identical(self, old self)
  } else {
    any listing in @catalogue { listing.lantern == lantern }
  }

  // It's refused just when another's name reads like its own, or what it replaces has gone.
  spec is_taken = (old self).is_taken(lantern.name, replaces)
  spec is_found = any other in old @catalogue { replaces == other.lantern.name }
  claim succeeds == (not is_taken and (replaces is none or is_found))

  // An edit never adds a lantern, and each keeps its place and its tick.
  claim replaces is none or @catalogue.size == old @catalogue.size
  claim if succeeds {
    every i, was in old @catalogue {
      @catalogue.get(i)
        == if replaces == was.lantern.name { Listing { ..was, lantern } } else { was }
    }
  }

  // Each column of each scheme keeps its lantern, under the new name if it has one.
  claim @schemes.size == old @schemes.size
  claim if succeeds {
    every i, was in old @schemes {
      every column: Column {
        had = was.lanterns().on(column)
        @schemes[i].lanterns().on(column) == if replaces == had { lantern.name } else { had }
      }
    }
  }

  claim every i, was in old @schemes {
    @schemes[i] == Scheme { ..was, flat_lanterns: @schemes[i].flat_lanterns }
  }

  // A scheme that doesn't use it is just as it was.
  claim every i, was in old @schemes {
    (replaces is some(name) and was.uses(name)) or @schemes[i] == was
  }

  old_name = replaces else return @add_listing(Listing { lantern, is_ticked: true })
  index = find_lantern(@catalogue, old_name) else fail Gone {}
  @check_lantern_name(lantern.name, replaces: replaces)
  @catalogue[index].lantern = lantern
  @schemes = @schemes.map(scheme => scheme.with_lantern_renamed(old_name, lantern.name))
}

pub fn Project.check_unused(self, lantern: Str) {
  schemes = @schemes.filter(scheme => scheme.uses(lantern))
  if not schemes.is_empty() { fail InUse { schemes } }
}

pub fn Project.remove_lantern(edit self, name: Str) {
  claim differ_only_in_lantern(old self, self, name, none) and @schemes == old @schemes
  claim fails == any scheme in old @schemes { scheme.uses(name) }
  claim if fails {
    identical(self, old self)
  } else {
    every listing in @catalogue { listing.lantern.name != name }
  }

  @check_unused(name)
  _ = @catalogue.remove(find_lantern(@catalogue, name) else return)
}

pub fn Project.tick_lantern(edit self, name: Str, is_ticked: Bool) {
  claim differ_only_in_lantern(old self, self, name, none) and @schemes == old @schemes
  claim @catalogue.size == old @catalogue.size
  claim every i, was in old @catalogue {
    @catalogue[i] == if was.lantern.name == name { Listing { ..was, is_ticked } } else { was }
  }

  @catalogue[find_lantern(@catalogue, name) else return].is_ticked = is_ticked
}
