// A straight street and the lighting columns that stand in it.
import json { Json }

// More columns than this can't be told apart on a drawing.
pub const max_columns = 30

pub type Metres = Decimal(1)

pub type StreetName = Text
  where not it.is_blank() and it.char_count() <= 60, "Give a name of up to 60 letters."

pub type Length = Int where 20 <= it <= 400, "Enter whole metres, from 20 to 400."
pub type RoadWidth = Metres where 3 <= it <= 15, "Enter 3 to 15 metres."
pub type PavementWidth = Metres where 1 <= it <= 5, "Enter 1 to 5 metres."
pub type GardenDepth = Metres where 0 <= it <= 15, "Enter 0 to 15 metres."
pub type ColumnHeight = Metres where 4 <= it <= 12, "Enter 4 to 12 metres."

// Left and right are as seen from the start of the street.
pub table Side | label: Str | sign: F64 {
  left         | "Left"     | -1.0
  right        | "Right"    | 1.0
}

// A column stands at the kerb, `position` metres from the start of the street.
pub data Column { position: Metres, side: Side }

// Both sides of the road have the same pavement and the same depth of front garden.
pub data Layout {
  length: Length,
  road: RoadWidth,
  pavement: PavementWidth,
  garden: GardenDepth,
  column_height: ColumnHeight,
}

// These three are distances from the middle of the road, in metres.
pub fn Layout.to_kerb(self) -> F64 { F64(@road) / 2.0 }
pub fn Layout.to_gardens(self) -> F64 { @to_kerb() + F64(@pavement) }
pub fn Layout.to_houses(self) -> F64 { @to_gardens() + F64(@garden) }

pub fn Layout.has_room_for(self, column: Column) -> Bool {
  0 <= column.position.units <= @length * 10
}

pub type Refusal = outside(Column) | occupied(Column) | missing | too_many

pub type Street {
  pub name: StreetName,
  pub readonly layout: Layout,
  // These are in the order that they were entered, which moving one doesn't change.
  pub readonly columns: List<Column>,
}
  claim @columns.size <= max_columns
  claim every column in @columns { @layout.has_room_for(column) }
  // A column that was entered twice would double its light.
  // allow(slow-guard): The first claim keeps the list short.
  claim every later in 0..@columns.size {
    every earlier in 0..later { @columns[earlier] != @columns[later] }
  }

pub Street is Json

pub fn Street.new(name: StreetName, layout: Layout) -> Street {
  Street { name, layout, columns: [] }
}

spec fn is_within(column: Column, layout: Layout) -> Bool {
  0 <= column.position <= Metres(layout.length)
}

spec fn is_free(place: Column, street: Street) -> Bool {
  is_within(place, street.layout) and not street.columns.has(place)
}

pub fn Street.add(edit self, column: Column) {
  claim @layout == old @layout
  claim if fails { identical(self, old self) } else { @columns == old @columns + [column] }
  claim succeeds == (is_free(column, old self) and old @columns.size < max_columns)

  @check_place(column)
  if @columns.size == max_columns { fail Refusal.too_many }
  @columns.push(column)
}

pub fn Street.move(edit self, from: Column, to: Column) {
  claim @layout == old @layout
  claim if fails { identical(self, old self) } else { @columns.has(to) }
  claim @columns.size == old @columns.size
  claim succeeds == (old @columns.has(from) and (to == from or is_free(to, old self)))
  claim if succeeds {
    every i, was in old @columns {
      @columns[i] == if was == from { to } else { was }
    }
  }

  index = @columns.find(from) else fail Refusal.missing
  if to == from { return }
  @check_place(to)
  @columns[index] = to
}

pub fn Street.remove(edit self, column: Column) {
  claim @layout == old @layout
  claim every other in old @columns { other == column or @columns.has(other) }
  claim every other in @columns { other != column and (old @columns).has(other) }

  index = @columns.find(column) else return
  _ = @columns.remove(index)
}

// A street can't be cut short while a column stands in the part that would go.
pub fn Street.set_layout(edit self, layout: Layout) {
  claim @columns == old @columns
  claim succeeds == every column in @columns { is_within(column, layout) }
  claim if fails { identical(self, old self) } else { @layout == layout }

  for column in @columns {
    if not layout.has_room_for(column) { fail Refusal.outside(column) }
  }

  @layout = layout
}

fn Street.check_place(self, column: Column) {
  if not @layout.has_room_for(column) { fail Refusal.outside(column) }
  if @columns.has(column) { fail Refusal.occupied(column) }
}

// Someone who walks from the start passes `a` before `b`. Of two that stand opposite each other,
// the left one counts as first.
spec fn comes_before(a: Column, b: Column) -> Bool {
  a.position < b.position or (a.position == b.position and a.side is :left and b.side is :right)
}

// The columns as someone walking from the start would pass them.
pub fn Street.in_order(self) -> List<Column> {
  claim is_permutation(result, @columns)
  claim every later in 0..result.size {
    every earlier in 0..later { comes_before(result[earlier], result[later]) }
  }

  @columns.sorted_by(column => (column.position.units, Int(column.side)))
}

// Columns are numbered from 1, in that order.
pub fn Street.number_of(self, column: Column) -> Int {
  claim result == 1 + @columns.count(other => comes_before(other, column))

  place = (column.position.units, Int(column.side))
  1 + @columns.count(other => (other.position.units, Int(other.side)) < place)
}

pub proof fn numbers_follow_the_order(street: Street, index: Int) {
  require 0 <= index < street.columns.size
  claim street.number_of(street.in_order()[index]) == index + 1
}

pub fn Street.column_numbered(self, number: Int) -> Column? {
  // The numbers have no gaps, and each belongs to just one column.
  claim (result is not none) == (1 <= number <= @columns.size)
  claim if result is some(column) { @columns.has(column) }
  claim every column in @columns { (result == column) == (@number_of(column) == number) }

  prove if 1 <= number <= @columns.size {
    any column in @columns { @number_of(column) == number }
  } by {
    numbers_follow_the_order(self, number - 1)
  }

  @columns.first_where(column => @number_of(column) == number)
}

// The distance along the street from each column to the next, whichever side that's on.
pub fn Street.gaps(self) -> List<Metres> {
  ordered = @in_order()
  List.filled_by(max(ordered.size - 1, 0), i => ordered[i + 1].position - ordered[i].position)
}

pub type ListMistake = not_metres | decimal_comma

// Reads a list such as "12, 47.5, 80", or one that's pasted from a spreadsheet.
pub fn read_positions(text: Str) -> List<Metres> {
  for word in text.words() {
    if has_decimal_comma(word) { fail ListMistake.decimal_comma }
  }

  spaced = text.replace(",", " ")
  var positions = List<Metres>()
  for word in spaced.words() {
    positions.push(Metres.read(word) else fail ListMistake.not_metres)
  }

  if positions.is_empty() { fail ListMistake.not_metres }
  positions
}

// Positions have one decimal place, so "12,5" could be one position or two.
fn has_decimal_comma(word: Str) -> Bool {
  parts = word.split(',').list()
  any i in 1..parts.size {
    parts[i - 1].to_float() is not none and parts[i].size == 1 and parts[i][0].is_digit()
  }
}
