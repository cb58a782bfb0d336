import ./fixtures { Places, Sketch, Third, brief, globe, layout, left, mixed, right }
import ./light { Night }
import ./street { Column, Layout }

const candle = Lantern { ..globe, name: "Candle", lumens: 200 }
const beacon = Lantern { ..globe, name: "Beacon", lumens: 20_000, reach_along: 2 }

// The lantern on each column, by number, once the candles' gaps are filled with beacons.
fn filled_on(columns: [Column]) -> List<Text>? {
  var street = Street("Short Street", Layout { ..layout, length: 20 })
  for column in columns { street.add(column) }
  filled = try fill_gaps(street, mixed(candle, []), beacon, brief())
  street.in_order().map(column => filled.lanterns.on(column).name)
}

test "a tie goes to the first metre, and to the lower number" {
  // Both ends are as dark as each other here.
  expect filled_on([left(12), left(8)]) == ["Beacon", "Candle"]

  // These stand opposite each other, so they are as near to any metre.
  expect filled_on([right(10), left(10)]) == ["Beacon", "Candle"]
}

test "with no columns, or no brighter lantern, the gaps can't be filled" {
  expect filled_on([]) is none
  expect fill_gaps(fixtures.short_street(), mixed(candle, []), candle, brief()) is none
}

// The fill's steps, one by one, on a list that has each numbered column's lantern.
fn plain_fill(
  street: Street,
  start: [Lantern],
  main: Lantern,
  filler: Lantern,
  asked: Brief,
) -> List<Lantern>? {
  columns = street.in_order()
  var lanterns = start.list()
  loop {
    candidate = mixed(main, List.filled_by(columns.size, i => (columns[i], lanterns[i])))
    output_percent = if asked.holds_when_dimmed { asked.running.dimmed_percent } else { 100 }
    survey = Survey(street, candidate, Night { output_percent })
    var dark = List<(Int, Int)>()
    for levels in [survey.left, survey.right] {
      for metre, lux in levels {
        if lux < asked.minimum { dark.push((lux.units, metre)) }
      }
    }

    (_, metre) = dark.min() else return lanterns
    var distances = List<(Int, Int)>()
    for i, column in columns {
      if lanterns[i] == main {
        distances.push(((2 * column.position.units - 10 * (2 * metre + 1)).abs(), i))
      }
    }

    lanterns[(try distances.min()).1] = filler
  }
}

type Tenths = Int where 1 <= it <= 20
type ShortLength = Int where 20 <= it <= 90

test "a fill changes the columns that following its steps by hand would" (
  length: ShortLength,
  places: Places,
  picks: [Third; 8],
  minimum: Tenths,
  holds_when_dimmed: Bool,
) {
  street = Sketch { layout: Layout { ..layout, length }, places }.street()
  asked = Brief { ..brief(), minimum: Lux.units(10 * minimum), holds_when_dimmed }
  columns = street.in_order()
  start = List.filled_by(columns.size, i => if picks[i] == 2 { globe } else { candle })
  candidate = mixed(candle, List.filled_by(columns.size, i => (columns[i], start[i])))
  filled = fill_gaps(street, candidate, beacon, asked)
  expect filled.map(it => columns.map(column => copy it.lanterns.on(column)))
    == plain_fill(street, start, candle, beacon, asked)
}
