// Adding, moving and removing the chosen street's columns. Its schemes keep in step with them.
part of project

// A change to the chosen street's columns leaves all else alone, apart from that street's schemes.
spec fn differ_only_in_columns(before: Project, after: Project) -> Bool {
  keeps_the_rest(before, after)
    and after.chosen == before.chosen
    and after.streets.size == before.streets.size
    and after.street().name == before.street().name
    and after.street().layout == before.street().layout
    and (every i, was in before.streets { i == before.chosen or after.streets[i] == was })
    and after.schemes.size == before.schemes.size
    and every i, was in before.schemes {
      if was.street == before.street().name {
        differ_only_in_others(was, after.schemes[i])
      } else {
        after.schemes[i] == was
      }
    }
}

// Either all the columns are added, or none is.
pub fn Project.add_columns(edit self, columns: [Column]) {
  claim differ_only_in_columns(old self, self) and @schemes == old @schemes
  claim if fails {
    identical(self, old self)
  } else {
    @street().columns == (old self).street().columns + columns
  }

  // A new column gets the main lantern, whatever stood there before.
  claim if succeeds {
    every scheme in @schemes {
      scheme.street != @street().name
        or every column in columns { scheme.lanterns().on(column) == scheme.lanterns().main }
    }
  }

  var changed = copy @street()
  for column in columns { changed.add(column) }
  @streets[@chosen] = changed
}

pub fn Project.move_column(edit self, from: Column, to: Column) {
  spec street = (old self).street()
  claim differ_only_in_columns(old self, self) and @street().columns.size == street.columns.size
  claim if fails {
    identical(self, old self)
  } else {
    every i, was in street.columns {
      @street().columns[i] == if was == from { to } else { was }
    }
  }

  // Every column keeps its lantern, wherever it now stands.
  claim every i, was in old @schemes {
    was.street != street.name or every entry, column in street.columns {
      @schemes[i].lanterns().on(@street().columns[entry]) == was.lanterns().on(column)
    }
  }

  name = copy @street().name
  @streets[@chosen].move(from, to)
  spec moved = @streets[@chosen]
  prove every it in @schemes {
    it.street != name
      or (it.with_column_moved(from, to).fits(moved) and every entry, column in street.columns {
        it.with_column_moved(from, to).lanterns().on(moved.columns[entry])
          == it.lanterns().on(column)
      })
  } by {
    if it.street == name {
      lanterns_move_with_their_columns(it, street, moved, from, to)
    }
  }

  @schemes = @schemes.map(it => if it.street == name { it.with_column_moved(from, to) } else { it })
}

pub fn Project.remove_column(edit self, column: Column) {
  claim differ_only_in_columns(old self, self)
  claim every other: Column {
    @street().columns.has(other) == (other != column and (old self).street().columns.has(other))
  }

  // Every other column keeps its lantern.
  claim every i, was in old @schemes {
    every other: Column {
      other == column or @schemes[i].lanterns().on(other) == was.lanterns().on(other)
    }
  }

  name = copy @street().name
  spec before = @streets[@chosen]
  @streets[@chosen].remove(column)
  spec after = @streets[@chosen]
  prove every it in @schemes { it.street != name or it.without_column(column).fits(after) } by {
    if it.street == name { a_scheme_fits_without_a_column(it, before, after, column) }
  }

  @schemes = @schemes.map(it => if it.street == name { it.without_column(column) } else { it })
}
