import ./fixtures { layout, left, right, street_with }

test "columns are numbered along the street, whatever order they were entered in" {
  street = street_with([right(70), right(10.5), left(70)])
  expect street.in_order() == [right(10.5), left(70), right(70)]
  expect street.columns.map(column => street.number_of(column)) == [3, 1, 2]
  expect street.gaps() == [59.5, 0]
  expect street_with([]).gaps().is_empty()
}

test "a column may stand at either end, but not beyond" {
  expect street_with([left(0), left(100)]).columns.size == 2
  expect street_with([left(100.1)]) fails Refusal.outside(_)
  expect street_with([left(-0.1)]) fails Refusal.outside(_)
}

test "a column can't be added or moved onto another" {
  var street = street_with([left(10), left(40)])
  expect street.add(left(10)) fails Refusal.occupied(_)
  expect street.move(left(40), left(10)) fails Refusal.occupied(_)
  street.move(left(40), left(40))
  street.move(left(40), right(10))
  expect street.columns == [left(10), right(10)]
}

test "a column that has been removed can't be moved" {
  var street = street_with([left(10), left(40)])
  street.remove(left(10))
  street.remove(left(10))
  expect street.columns == [left(40)]
  expect street.move(left(10), left(20)) fails Refusal.missing
}

test "shortening the street never loses a column" {
  var street = street_with([left(80)])
  expect street.set_layout(Layout { ..layout, length: 79 }) fails Refusal.outside(_)
  street.set_layout(Layout { ..layout, length: 80 })
  expect street.layout.length == 80
}

test "a street takes thirty columns" {
  var street = street_with(List.filled_by(30, i => left(Metres(i))))
  expect street.add(right(1)) fails Refusal.too_many
}

test "a list of positions is read whole or not at all" {
  expect read_positions(" 12,47.5\t80, ") == [12, 47.5, 80]
  expect read_positions(
    each("", " , ", "12, ten", "12.34", "ten,5", "12,m")
  ) fails ListMistake.not_metres
}

test "only a lone digit straight after a number's comma is taken for a decimal" {
  expect read_positions("5,12 20,7.5 30 ,6") == [5, 12, 20, 7.5, 30, 6]
  expect read_positions(each("12.5,5", "10,20,5,30", "ten, 12,5")) fails ListMistake.decimal_comma
}

type Digit = Int where 0 <= it <= 9
type Tens = Int where 0 <= it <= 39

table Gap         | text: Str {
  comma_and_space | ", "
  space_and_comma | " ,"
  comma           | ","
  two_commas      | ",,"
  space           | " "
  tab             | "\t"
}

// A position as someone might write it in a list, with what comes after it.
data Written { tens: Tens, ones: Digit, tenths: Digit?, has_decimal_comma: Bool, gap: Gap }

type WrittenList = List<Written> where 1 <= it.size <= 4

test "a list is read as it was meant, or refused just when a comma could be a decimal point" (
  list: WrittenList,
) {
  var text = "", meant = List<Metres>(), is_in_doubt = false
  for i, it in list {
    whole = 10 * it.tens + it.ones
    meant.push(Metres.units(10 * whole + (it.tenths else 0)))
    text.add("{whole}")
    if it.tenths is some(digit) {
      text.add(if it.has_decimal_comma { ",{digit}" } else { ".{digit}" })
      if it.has_decimal_comma { is_in_doubt = true }
    } else if whole < 10 and i > 0 and list[i - 1].gap is :comma {
      is_in_doubt = true
    }

    text.add(it.gap.text)
  }

  if is_in_doubt {
    expect read_positions(text) fails ListMistake.decimal_comma
  } else {
    expect read_positions(text) == meant
  }
}
