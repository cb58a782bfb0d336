import ./fixtures { Sixths, Sketch, Third, dunlin_with, globe, left, right, with_gap_mix }
import ./street { Metres, Side }
import ./samples

test "any project reads back as it was saved" (
  sketch: Sketch,
  brief: Brief,
  listing: Listing,
  cover: Cover,
) {
  var project = Project(sketch.street(), brief)
  project.add_listing(listing)
  project.cover = cover
  expect json.try_decode<Project>(json.encode(project)) == project
}

// This is what the page saves. It must go on opening, whatever the types and fields come to be
// called.
const saved_file = [
  `{"streets":[{"name":"Mill Lane","layout":{"length":140,"road":5.5,"pavement":1.8,"garden":3.0,`,
  `"column_height":6.0},"columns":[{"position":12.0,"side":"left"},`,
  `{"position":33.5,"side":"right"}]}],"chosen":0,`,
  `"catalogue":[{"lantern":{"name":"Globe","description":"","lumens":4500,"watts":30,"price":210,`,
  `"life":12,"reach_along":1.00,"reach_across":1.00,"reach_behind":1.00},"is_candidate":true},`,
  `{"lantern":{"name":"Spare","description":"","lumens":4500,"watts":30,"price":210,`,
  `"life":12,"reach_along":1.00,"reach_across":1.00,"reach_behind":1.00},"is_candidate":false}],`,
  `"schemes":[{"street":"Mill Lane","name":"Mix","is_candidate":true,"main":"Globe",`,
  `"others":[{"column":{"position":33.5,"side":"right"},"lantern":"Spare"}]}],`,
  `"brief":{"minimum":1.00,"holds_when_dimmed":false,`,
  `"weights":{"evenness":40,"energy":30,"cost":20,"spill":10},`,
  `"scales":{"evenness":{"low":0.00,"high":50.00},"energy":{"low":0.00,"high":200.00},`,
  `"cost":{"low":1000.00,"high":2000.00},"spill":{"low":0.00,"high":20.00}},`,
  `"running":{"dimmed_percent":50,"tariff":25.0}},`,
  `"cover":{"committee":"Highways Committee","author":"Borough Lighting Engineer"}}`,
].join("")

test "a saved file opens, and is written back just as it was" {
  project = Project.from_file(saved_file) else panic("it was refused")
  expect project.ticked_candidates().map(it => it.name) == ["Globe", "Mix"]
  expect project.street().columns.map(it => project.schemes[0].lanterns().on(it))
    == ["Globe", "Spare"]
  expect json.encode(project) == saved_file
}

test "work that was saved before there were schemes opens with none" {
  project = samples.sample_project()
  earlier = json.encode(project).replace(`"schemes":[],`, "")
  expect not earlier.contains("schemes") and Project.from_file(earlier) == project
}

test "a file is refused if a scheme has something that isn't there, or another option's name" {
  var project = with_gap_mix()
  project.save_scheme(dunlin_with("Plain", []))
  file = json.encode(project)
  expect Project.from_file(file) == project

  third = `{"column":{"position":62.0,"side":"left"}`
  (good, bad) = each(
    (`"main":"Dunlin"`, `"main":"Heron"`),
    (`"lantern":"Bittern"`, `"lantern":"Heron"`),
    (`"street":"Alder Road"`, `"street":"Alder Way"`),
    (`"street":"Alder Road"`, `"street":"Limes Avenue"`),
    (third, `{"column":{"position":62.0,"side":"right"}`),
    (third, `{"column":{"position":168.0,"side":"right"}`),
    ("Plain", "Gap mix"),
    ("Plain", "gap  MIX"),
    ("Plain", "Godwit"),
    ("Plain", "godwit"),
    ("Plain", " "),
  )

  expect Project.from_file(file.replace(good, bad)) is none
}

test "a scheme's name is its own among the lanterns and its street's schemes" {
  var project = with_gap_mix()
  expect project.save_scheme(dunlin_with("GAP mix", [])) fails NameTaken {}
  expect project.save_scheme(dunlin_with("godwit", [])) fails NameOfLantern {}
  project.save_scheme(dunlin_with("GAP mix", []), replaces: "Gap mix")
  project.save_scheme(Scheme("Limes Avenue", "GAP mix", "Egret"))
  expect project.schemes.size == 2
  expect project.save_lantern(Lantern { ..globe, name: "Gap Mix" }) fails NameOfScheme { .. }
}

test "schemes stay with a renamed street, and go with a deleted one" {
  var project = with_gap_mix()
  project.save_scheme(Scheme("Limes Avenue", "Plain", "Egret"))
  project.save_street("Alder Way", copy project.street().layout, replaces: "Alder Road")
  project.save_street("Alder Road", copy project.street().layout)
  expect project.schemes.map(it => it.street) == ["Alder Way", "Limes Avenue"]
  project.remove_street("Alder Way")
  expect project.schemes.map(it => it.name) == ["Plain"]
}

type Place = (Sixths, Side)
type Change = add(Place) | move(Place, Place) | remove(Place) | rename(Third)
type Changes = List<Change> where it.size <= 30

fn column_at(place: Place) -> Column { Column { position: Metres(10 * place.0), side: place.1 } }

test "through any changes, each column has the lantern that's tied to its post" (changes: Changes) {
  // The model's posts carry their lanterns with them, each as its place in the catalogue.
  var posts: List<(Column, Int)> = [(left(10), 1), (right(10), 2), (left(30), 0), (right(50), 1)]
  var project = Project(fixtures.street_with(posts.map(post => post.0)), fixtures.brief())
  for i in 0..3 { project.save_lantern(Lantern { ..globe, name: "No. {i}" }) }
  others =
    posts.filter(post => post.1 > 0).map(post => (post.0, project.catalogue[post.1].lantern.name))
  project.save_scheme(fixtures.scheme_with("Test Street", "Mix", "No. 0", others))

  for step, change in changes {
    match change {
      :add(place) => {
        project.add_columns([column_at(place)]) catch _ { continue }
        posts.push((column_at(place), 0))
      }
      :move(from, to) => {
        project.move_column(column_at(from), column_at(to)) catch _ { continue }
        for edit post in posts {
          if post.0 == column_at(from) { post.0 = column_at(to) }
        }
      }
      :remove(place) => {
        project.remove_column(column_at(place))
        posts.retain(post => post.0 != column_at(place))
      }
      :rename(i) => {
        old_name = copy project.catalogue[i].lantern.name
        project.save_lantern(Lantern { ..globe, name: "Step {step}" }, replaces: old_name)
      }
    }

    expect project.street().columns == posts.map(post => post.0)
    for (column, i) in posts {
      expect project.schemes[0].lanterns().on(column) == project.catalogue[i].lantern.name
    }
  }

  expect json.try_decode<Project>(json.encode(project)) == project
}
