// The report's account of how far each weight would have to move.
import ../rules/sensitivity { Sensitivity, Tipping }
import ../state/desk
import ./table { Table }

fn outcome(found: Sensitivity, tipping: Tipping?) -> Text {
  tip = tipping else return "No change"
  "By {found.distance_to(tip)}, to {tip.weight}: {desk.appraisal.options[tip.winner].name} wins"
}

fn row(found: Sensitivity) -> List<Text> {
  [
    found.criterion.label,
    "{found.weight}",
    outcome(found, found.lower),
    outcome(found, found.higher),
  ]
}

pub view TippingPoints() {
  <section class="tipping-points together">
    <h3>"How far the weights would have to move"</h3>
    <p>
      "The weights are a matter of judgement. This table gives the smallest move in each that would "
      "put another option first, if the other three stayed as they are. No weight can bring back an "
      "option that is below the minimum."
    </p>
    <Table
      label="Tipping points"
      headings={["Criterion", "Weight", "If it fell", "If it rose"]}
      rows={desk.sensitivities.map(found => row(found))}
    />
  </section>
}
