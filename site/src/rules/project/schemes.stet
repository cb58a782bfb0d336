// Adding, editing, deleting and ticking a scheme.
part of project

fn Project.find_scheme(self, street: Str, name: Str) -> Int? {
  @schemes.find_where(scheme => scheme.is_called(street, name))
}

// The only schemes that differ between these projects are that street's with one of these names.
spec fn differ_only_in_scheme(
  before: Project,
  after: Project,
  street: Str,
  name: Str,
  other_name: Str?,
) -> Bool {
  keeps_the_rest(before, after)
    and after.streets == before.streets
    and after.chosen == before.chosen
    and every scheme in before.schemes {
      (scheme.street == street and (scheme.name == name or other_name == scheme.name))
        or after.schemes.has(scheme)
    }
}

// A scheme that replaces another keeps its place, and one that replaces none comes last.
pub fn Project.save_scheme(edit self, scheme: Scheme, replaces: Str? = none) {
  claim differ_only_in_scheme(old self, self, scheme.street, scheme.name, replaces)
  claim if fails {
    identical(self, old self)
  } else if replaces is some(name) {
    @schemes
      == (old @schemes).map(it => if it.is_called(scheme.street, name) { scheme } else { it })
  } else {
    @schemes == old @schemes + [scheme]
  }

  // It's refused just when its name reads like another option's, or something that it needs has
  // gone.
  spec is_taken = (any listing in old @catalogue { read_alike(listing.lantern.name, scheme.name) })
    or any other in old @schemes {
      other.street == scheme.street
        and replaces != other.name
        and read_alike(other.name, scheme.name)
    }

  spec is_found = any other in old @schemes {
    other.street == scheme.street and replaces == other.name
  }

  spec is_whole = has_lanterns_of(old @catalogue, scheme)
    and any street in old @streets { scheme.fits(street) }
  claim succeeds == (is_whole and not is_taken and (replaces is none or is_found))

  if not has_lanterns_of(@catalogue, scheme) or not @streets.any(street => scheme.fits(street)) {
    fail Gone {}
  }

  if replaces is some(old_name) {
    index = @find_scheme(scheme.street, old_name) else fail Gone {}
    @check_scheme_name(scheme, replaces)
    @schemes[index] = scheme
  } else {
    @check_scheme_name(scheme, replaces)
    @schemes.push(scheme)
  }
}

pub fn Project.remove_scheme(edit self, street: Str, name: Str) {
  claim differ_only_in_scheme(old self, self, street, name, none)
  claim every scheme in @schemes {
    not scheme.is_called(street, name) and (old @schemes).has(scheme)
  }

  _ = @schemes.remove(@find_scheme(street, name) else return)
}

pub fn Project.tick_scheme(edit self, street: Str, name: Str, is_ticked: Bool) {
  claim differ_only_in_scheme(old self, self, street, name, none)
  claim @schemes.size == old @schemes.size
  claim every i, was in old @schemes {
    @schemes[i] == if was.is_called(street, name) { Scheme { ..was, is_ticked } } else { was }
  }

  @schemes[@find_scheme(street, name) else return].is_ticked = is_ticked
}
