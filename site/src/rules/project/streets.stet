// Choosing, adding, editing and deleting a street.
part of project

fn Project.find_street(self, name: Str) -> Int? {
  @streets.find_where(street => street.name == name)
}

pub fn Project.choose_street(edit self, name: Str) {
  claim identical(@streets, old @streets) and keeps_the_rest(old self, self)
  claim @schemes == old @schemes
  claim every street in @streets { street.name != name or @streets[@chosen] == street }

  @chosen = @find_street(name) else return
}

pub fn Project.add_street(edit self, street: Street) {
  claim keeps_the_rest(old self, self) and @schemes == old @schemes
  claim fails == any other in old @streets { read_alike(other.name, street.name) }
  claim if fails {
    identical(self, old self)
  } else {
    @streets == old @streets + [street] and @streets[@chosen] == street
  }

  @check_street_name(street.name)
  @streets.push(street)
  @chosen = @streets.size - 1
}

// A street that replaces another keeps its columns, and one that replaces none starts without any.
pub fn Project.save_street(edit self, name: StreetName, layout: Layout, replaces: Str? = none) {
  claim keeps_the_rest(old self, self) and @streets.size >= old @streets.size
  claim if fails {
    identical(self, old self)
  } else {
    any street in @streets { street.name == name and street.layout == layout }
  }

  claim if succeeds {
    every other in old @streets { replaces == other.name or not read_alike(other.name, name) }
  }

  // An edit never adds a street, or chooses another.
  claim replaces is none or (@streets.size == old @streets.size and @chosen == old @chosen)
  claim every i, was in old @streets {
    if replaces == was.name { @streets[i].columns == was.columns } else { @streets[i] == was }
  }

  // Its schemes stay with it.
  claim if succeeds {
    @schemes == (old @schemes).map(it => if replaces == it.street {
      Scheme { ..it, street: name }
    } else {
      it
    })
  }

  old_name = replaces else return @add_street(Street(name, layout))
  index = @find_street(old_name) else fail Gone {}
  @check_street_name(name, replaces: replaces)
  @streets[index].set_layout(layout)
  @streets[index].name = name
  @schemes =
    @schemes.map(it => if it.street == old_name { Scheme { ..it, street: name } } else { it })
}

// The last street stays, so that there's always one to appraise.
pub fn Project.remove_street(edit self, name: Str) {
  claim keeps_the_rest(old self, self)
  claim every street in old @streets { street.name == name or @streets.has(street) }
  claim old @streets.size == 1 or every street in @streets { street.name != name }

  // Its schemes go with it, and no others do.
  claim every scheme in old @schemes { scheme.street == name or @schemes.has(scheme) }

  if @streets.size == 1 { return }
  _ = @streets.remove(@find_street(name) else return)
  @chosen = 0
  @schemes = @schemes.filter(scheme => scheme.street != name)
}
