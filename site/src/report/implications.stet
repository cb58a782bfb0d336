// What each option would mean on a bad night, and for the budget.
import ../rules/lantern { appraisal_years }
import ../rules/option { Option }
import ../rules/street { Street }
import ../rules/survey { Lux, worst_failure }
import ../state/desk
import ../words/units { figure, pounds }
import ./table { Table }

fn dark_length(metres: Int) -> Text {
  if metres == 0 { "None" } else { "{metres} m" }
}

fn darkness_row(option: Option, street: Street, minimum: Lux) -> List<Text> {
  failure = match worst_failure(street, option.candidate, minimum) {
    some(worst) if worst.dark_metres > 0 =>
      "{worst.dark_metres} m (lamp {street.number_of(worst.column)})"
    else => "None"
  }

  [
    option.name,
    dark_length(option.at_full.dark_metres(minimum)),
    dark_length(option.when_dimmed.dark_metres(minimum)),
    failure,
  ]
}

pub view Darkness() {
  live rows =
    desk.appraisal.best_first().map(option => darkness_row(option, desk.street, desk.brief.minimum))

  dimmed = "Dimmed to {desk.brief.running.dimmed_percent}%"

  <section class="darkness together">
    <h3>"Late at night, and when a lamp fails"</h3>
    <p>
      "The table shows how much of the {2 * desk.street.layout.length} m of pavement would be below "
      "{desk.brief.minimum} lux. The last column is for the loss of the one lamp that matters most, "
      "with the rest at full output. A failed lamp plays no part in the ranking."
    </p>
    <Table
      label="Dark pavement"
      headings={["Option", "Full output", dimmed, "Worst single failure"]}
      rows={@rows}
      figures={3}
    />
  </section>
}

fn cost_row(option: Option) -> List<Text> {
  cost = option.street_cost
  [
    option.name,
    figure(:energy, option.street_energy),
    pounds(cost.lanterns),
    pounds(cost.electricity),
    pounds(cost.upkeep),
    pounds(cost.total()),
  ]
}

pub view Costs() {
  <section class="costs together">
    <h3>"Financial implications"</h3>
    <p>"These figures are for the whole street. The costs are over {appraisal_years} years."</p>
    <Table
      label="Costs"
      headings={[
        "Option", "Energy a year", "Lanterns, fitted", "Electricity", "Upkeep", "Lifetime cost",
      ]}
      rows={desk.appraisal.best_first().map(cost_row)}
      figures={5}
    />
  </section>
}
