// The report's statement of how its figures were reached.
import ../rules/brief { Brief }
import ../rules/criteria { Criterion }
import ../rules/lantern { Lantern }
import ../rules/light
import ../state/desk
import ../words/findings
import ../words/units { figure, pounds }
import ./table { Table }

fn scale_row(criterion: Criterion, brief: Brief) -> List<Text> {
  (worst, best) = brief.scales.at(criterion).worst_and_best(criterion)
  [
    criterion.label,
    criterion.measure,
    figure(criterion, worst),
    figure(criterion, best),
    "{brief.weights.at(criterion)}",
    units.share(brief.weights, criterion),
  ]
}

pub view Scoring() {
  <section class="scoring together">
    <h3>"How the options were scored"</h3>
    <p>
      "An option is ruled out if, with all lamps working, any metre of pavement is below "
      "{findings.the_minimum(desk.brief)}. Each figure earns a whole percentage of its criterion's "
      "share, on a straight scale that does not depend on the other options. Options are ranked on "
      "their totals before rounding. Totals that are exactly equal go to the first of these that "
      "parts them, whatever the weights: the brighter darkest point at full output, the lower "
      "lifetime cost for the whole street, less energy for the whole street, the lower spill figure, "
      "the higher evenness figure, and then the first in the catalogue."
      if desk.appraisal.has_scheme() { " Schemes come after the lanterns, oldest first." }
    </p>
    <Table
      label="Scales"
      headings={["Criterion", "Measure", "Earns nothing", "Earns 100%", "Weight", "Share"]}
      rows={Criterion.all.map(criterion => scale_row(criterion, desk.brief))}
      figures={4}
    />
    <p class="shares">
      "A criterion's share of the 100 points is its weight, times 100, over the sum of the four "
      "weights. Shares and totals are rounded to the nearest 0.01, so the shares may not add up to "
      "exactly 100. Each contribution is rounded up or down so that the four add up to their total."
    </p>
    for criterion in Criterion.all {
      warning = findings.off_the_scale(desk.appraisal, criterion) else continue
      <p class="off-scale">{warning}</p>
    }
  </section>
}

fn data_row(sheet: Lantern) -> List<Text> {
  reach = "{sheet.reach_along}, {sheet.reach_across}, {sheet.reach_behind}"
  [
    sheet.name,
    sheet.lumens.with_commas(),
    "{sheet.watts}",
    pounds(sheet.price),
    "{sheet.life}",
    reach,
  ]
}

pub view Assumptions() {
  <section class="assumptions together">
    <h3>"Assumptions"</h3>
    <p>"This is a simplified model for comparing options. It is not a lighting design."</p>
    <ol type="a">
      <LightAssumptions/>
      <CostAssumptions running={desk.brief.running}/>
      if desk.appraisal.has_scheme() { <SchemeAssumptions/> }
    </ol>
    <Table
      label="Lantern data"
      headings={[
        if desk.appraisal.has_scheme() { "Lantern" } else { "Option" },
        "Lumens",
        "Watts",
        "Price",
        "Life in years",
        "Reach along, across, behind",
      ]}
      rows={desk.appraisal.lanterns().map(data_row)}
      figures={5}
    />
  </section>
}

view LightAssumptions() {
  <li>
    "The street is straight and level, and every column stands at the kerb. Trees, parked cars, "
    "reflected light and light from other streets are ignored."
  </li>
  <li>
    "A lantern is a point that shines downward by the inverse square and cosine laws. Its optic "
    "stretches that pool to its three reaches, and adds no light. {units.reach_explained}"
  </li>
  <li>
    "Dirt and ageing leave {(light.maintenance_factor * 100.0).round()}% of a new lantern's light."
  </li>
  <li>
    "Each metre of pavement is read at its middle: at the kerb, halfway across and at the back. Its "
    "level is the lowest of the three, rounded down to 0.01 lux."
  </li>
  <li>
    "The first and last metre of each pavement are also read at the street's very end, at the same "
    "three places across it, and their level is the lowest of the six. The average light and the "
    "spill use only the middles."
  </li>
  <li>
    "The house fronts are an unbroken wall, on which spill is read {light.window_height} m above the "
    "ground. Spill and evenness are taken at full output."
  </li>
}

view CostAssumptions(running: lantern.Running) {
  <li>
    "Lamps run for {lantern.full_hours_a_year.with_commas()} hours a year at full output, and "
    "{lantern.dimmed_hours_a_year.with_commas()} at {running.dimmed_percent}% of their light and "
    "power. Electricity costs {running.tariff}p a kWh."
  </li>
  <li>
    "Electricity is rounded to the pound for each column, and then multiplied by the number of "
    "columns, so that the street's cost agrees with the figure that was scored. It may differ by a "
    "few pounds from a sum that starts with the street's kWh."
  </li>
  <li>
    "A lantern is replaced when its life ends. Fitting one costs {pounds(lantern.fitting_pounds)}, "
    "and upkeep is {pounds(lantern.upkeep_pounds_a_year)} a year. Costs are at today's prices, with "
    "no discounting, and no credit for life that is left at the end."
  </li>
}

view SchemeAssumptions() {
  <li>
    "In a scheme, each column gives its own lantern's light. Energy and lifetime cost are scored on "
    "the mean of the columns' figures, rounded to 0.01 kWh and to the pound, with halves rounded up. "
    "For a scheme, the financial table adds up the columns' own figures and does not multiply the "
    "rounded mean, so the two may differ slightly."
  </li>
}
