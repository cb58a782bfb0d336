import ./fixtures { Third, left, right, street_with }

type Step = set_main(Third) | put(Third, column: Third)

test "a form's choices match a plain list of each column's lantern" (
  start: [Third; 3],
  steps: List<Step>,
) {
  street = street_with([left(50), right(10), left(10)])
  others = List.filled_by(3, i => Swap { column: street.columns[i], lantern: "No. {start[i]}" })
  saved = Scheme { ..Scheme(street.name, "Mix", "No. 0"), others }
  var choices = Choices(), main = 0, lanterns = copy start
  for step in steps {
    match step {
      :set_main(next) => {
        choices.set_main("No. {next}", saved, street)
        for edit lantern in lanterns {
          if lantern == main { lantern = next }
        }

        main = next
      }
      :put(next, i) => {
        choices.put("No. {next}", street.columns[i])
        lanterns[i] = next
      }
    }
  }

  scheme = choices.over(saved, street)
  expect scheme.main == "No. {main}" and scheme.fits(street)
  for i, column in street.columns { expect scheme.lantern_on(column) == "No. {lanterns[i]}" }
}
