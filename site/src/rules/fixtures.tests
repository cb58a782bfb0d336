// A street and a lantern whose figures are easy to work out by hand.
import ./allocation { Allocation, Fitting }
import ./brief { Brief }
import ./candidate { Candidate }
import ./criteria { ByCriterion }
import ./lantern { Lantern, LanternName, Running }
import ./option { Option, assess }
import ./project { Project }
import ./samples { sample_project }
import ./scheme { Scheme }
import ./scoring { Scale, Score }
import ./street { Column, Layout, Metres, Side, Street, StreetName }
import ./weights { Weight, Weights }

pub const layout = Layout { length: 100, road: 6, pavement: 2, garden: 2.5, column_height: 6 }
pub const running = Running { dimmed_percent: 50, tariff: 25 }

// Its pool is round, so it follows the textbook's law for a diffuse source.
pub const globe = Lantern {
  name: "Globe",
  description: "",
  lumens: 4500,
  watts: 30,
  price: 210,
  life: 12,
  reach_along: 1,
  reach_across: 1,
  reach_behind: 1,
}

pub fn left(position: Metres) -> Column { Column { position, side: :left } }
pub fn right(position: Metres) -> Column { Column { position, side: :right } }

pub fn street_with(columns: [Column]) -> Street {
  var street = Street("Test Street", layout)
  for column in columns { street.add(column) }
  street
}

pub fn weights_of(evenness: Weight, energy: Weight, cost: Weight, spill: Weight) -> Weights {
  ByCriterion { evenness, energy, cost, spill }
}

pub fn brief() -> Brief {
  Brief {
    minimum: 1,
    holds_when_dimmed: false,
    weights: weights_of(40, 30, 20, 10),
    scales: ByCriterion {
      evenness: Scale { low: 0, high: 50 },
      energy: Scale { low: 0, high: 200 },
      cost: Scale { low: 1000, high: 2000 },
      spill: Scale { low: 0, high: 20 },
    },
    running,
  }
}

// Twenty metres, with one column. The globe leaves 1.03 lux in its darkest corners.
pub fn short_street() -> Street {
  var street = Street("Short Street", Layout { ..layout, length: 20 })
  street.add(left(10))
  street
}

// An option that qualifies, and has these scores.
pub fn scored(evenness: Score, energy: Score, cost: Score, spill: Score) -> Option {
  Option {
    ..assess(short_street(), Candidate.of(globe), brief()),
    scores: ByCriterion { evenness, energy, cost, spill },
  }
}

// There are few places for a column, so that two often stand opposite each other.
pub type Sixths = Int where 0 <= it <= 6
pub type Places = List<(Sixths, Side)> where it.size <= 8

// A street for tests to generate, whose columns are entered in any order.
pub data Sketch { layout: Layout, places: Places }

pub fn Sketch.street(self) -> Street {
  var street = Street("Drawn Street", @layout)
  for (sixths, side) in @places {
    column = Column { position: Metres.units(@layout.length * 10 * sixths / 6), side }
    if not street.columns.has(column) { street.add(column) }
  }

  street
}

pub fn singly(lanterns: [Lantern]) -> List<Candidate> { lanterns.map(Candidate.of) }

pub fn mixed(main: Lantern, others: [(Column, Lantern)]) -> Candidate {
  fittings = others.map(((column, lantern)) => Fitting { column, lantern })
  Candidate { name: "Mix", is_scheme: true, lanterns: Allocation { main, others: fittings } }
}

pub type Third = Int where 0 <= it <= 2

// A scheme for tests to generate. `picks` has a place in `lanterns` for each of a sketch's columns.
pub data Blend { lanterns: [Lantern; 3], picks: [Third; 8] }

pub fn Blend.lantern_of(self, entry: Int) -> Lantern { @lanterns[@picks[entry]] }

pub fn Blend.on(self, street: Street) -> Candidate {
  var others = List<(Column, Lantern)>()
  for entry, column in street.columns {
    if @picks[entry] != 0 { others.push((column, @lantern_of(entry))) }
  }

  mixed(@lanterns[0], others)
}

pub fn scheme_with(
  street: StreetName,
  name: LanternName,
  main: LanternName,
  others: [(Column, LanternName)],
) -> Scheme {
  fittings = others.map(((column, lantern)) => Fitting { column, lantern })
  Scheme(street, name, main).with_lanterns(Allocation { main, others: fittings })
}

// A scheme of Dunlin on Alder Road, with other lanterns on these numbered columns.
pub fn dunlin_with(name: LanternName, others: [(Int, LanternName)]) -> Scheme {
  columns = sample_project().street().in_order()
  placed = others.map(((number, lantern)) => (columns[number - 1], lantern))
  scheme_with("Alder Road", name, "Dunlin", placed)
}

pub fn with_gap_mix() -> Project {
  var project = sample_project()
  project.save_scheme(dunlin_with("Gap mix", [(3, "Bittern"), (6, "Bittern")]))
  project
}

// The samples, with the longest street that there can be as the chosen one. Its columns are all on
// the left, and this many metres apart.
pub fn with_long_road(columns: Int = 27, apart: Int = 15) -> Project {
  var project = sample_project()
  long = Layout { length: 400, road: 7, pavement: 1.5, garden: 6, column_height: 6 }
  project.save_street("Long Road", long)
  project.add_columns(List.filled_by(columns, i => left(Metres(5 + apart * i))))
  project
}
