import ./fixtures { Third, left, right, scheme_with, street_with }

type Step = set_main(Third) | put(Third, column: Third) | save_and_reopen

test "a form's choices match a plain list of the columns' own lanterns" (
  start: [Third; 3],
  steps: List<Step>,
) {
  street = street_with([left(50), right(10), left(10)])
  others = List<(Column, LanternName)>.filled_by(3, i => (street.columns[i], "No. {start[i]}"))
  var saved = scheme_with(street.name, "Mix", "No. 0", others)
  var choices = Choices(), main = 0

  // It's none for a column that follows the main lantern.
  var own = start.map(lantern => if lantern == 0 { none } else { some(lantern) })
  for step in steps {
    match step {
      :set_main(next) => {
        choices.set_main("No. {next}")
        main = next
      }
      :put(next, i) => {
        choices.put("No. {next}", street.columns[i], saved)
        own[i] = if next == main { none } else { next }
      }
      :save_and_reopen => {
        saved = choices.over(saved, street)
        choices = Choices()
        for edit lantern in own {
          if lantern == main { lantern = none }
        }
      }
    }

    scheme = choices.over(saved, street)
    expect scheme.lanterns().main == "No. {main}" and scheme.fits(street)
    for i, column in street.columns {
      expect scheme.lanterns().on(column) == "No. {own[i] else main}"
    }
  }
}
