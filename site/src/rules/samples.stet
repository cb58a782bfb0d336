// The fictional streets and lanterns that a first visit begins with.
import ./brief { Brief }
import ./catalogue { Listing }
import ./criteria { ByCriterion }
import ./lantern { Lantern, Life, Lumens, Price, Reach, Running, Watts }
import ./project { Project }
import ./scoring { Scale }
import ./street { Column, Layout, Metres, Street, StreetName }

table Model | title: Str | lumens: Lumens | watts: Watts | price: Price | life: Life | along: Reach
    | across: Reach | behind: Reach {
  avocet  | "Avocet"  | 3500 | 25 | 265 | 25 | 2.4 | 1.4 | 0.7
  bittern | "Bittern" | 4300 | 33 | 410 | 25 | 3.2 | 1.7 | 0.85
  curlew  | "Curlew"  | 3100 | 24 | 410 | 25 | 2.5 | 1.2 | 0.42
  dunlin  | "Dunlin"  | 2100 | 15 | 170 | 25 | 2.3 | 1.3 | 0.6
  egret   | "Egret"   | 4800 | 44 | 620 | 25 | 2.2 | 1.5 | 1.3
  fulmar  | "Fulmar"  | 4600 | 36 | 105 | 10 | 1.9 | 1.3 | 0.8
  godwit  | "Godwit"  | 6200 | 42 | 380 | 25 | 2.7 | 1.8 | 0.6
}

table describe(model: Model) -> Str {
  :avocet  => "General-purpose optic"
  :bittern => "Long throw for wide gaps"
  :curlew  => "Shielded at the rear"
  :dunlin  => "Compact and low-powered"
  :egret   => "Heritage pattern that shines all round"
  :fulmar  => "Cheap to buy, but short-lived"
  :godwit  => "High output for broad roads"
}

fn Model.listing(self) -> Listing {
  lantern = Lantern {
    name: @title,
    description: describe(self),
    lumens: @lumens,
    watts: @watts,
    price: @price,
    life: @life,
    reach_along: @along,
    reach_across: @across,
    reach_behind: @behind,
  }

  Listing { lantern, is_ticked: self is :avocet | :bittern | :curlew | :dunlin }
}

fn streets() -> List<Street> {
  suburb = Layout { length: 180, road: 6, pavement: 2, garden: 4, column_height: 6 }
  terrace = Layout { length: 120, road: 5.5, pavement: 1.5, garden: 2.5, column_height: 5 }
  avenue = Layout { length: 260, road: 9, pavement: 3, garden: 5, column_height: 8 }
  [
    street_of("Alder Road", suburb, [10, 62, 136], [34, 110, 168]),
    street_of("Foundry Terrace", terrace, [8, 31, 59, 82, 111], []),
    street_of("Limes Avenue", avenue, [10, 96, 204], [48, 156, 249]),
  ]
}

fn street_of(name: StreetName, layout: Layout, left: [Metres], right: [Metres]) -> Street {
  columns = left.map(position => Column { position, side: :left })
    + right.map(position => Column { position, side: :right })

  var street = Street(name, layout)
  for column in columns.sorted_by(it => it.position) {
    street.add(column) catch _ { panic("a sample column doesn't fit") }
  }

  street
}

fn first_brief() -> Brief {
  Brief {
    minimum: 1,
    holds_when_dimmed: false,
    weights: ByCriterion { evenness: 35, energy: 25, cost: 25, spill: 15 },
    scales: ByCriterion {
      evenness: Scale { low: 10, high: 50 },
      energy: Scale { low: 30, high: 180 },
      cost: Scale { low: 600, high: 2200 },
      spill: Scale { low: 0, high: 8 },
    },
    running: Running { dimmed_percent: 60, tariff: 26 },
  }
}

pub fn sample_project() -> Project {
  all = streets()
  var project = Project(all[0], first_brief())
  {
    for street in all[1..] { project.add_street(street) }
    for model in Model.all { project.add_listing(model.listing()) }
  } catch _ {
    panic("two samples share a name")
  }

  project.choose_street(all[0].name)
  project
}
