import calls
import widgets/dialog
import ../rules/criteria { ByCriterion, Criterion }
import ../rules/scoring { Scale, ScaleEnd }
import ../state/desk
import ./forms { NumberField, SaveOrCancel }

data Ends { worst: ScaleEnd, best: ScaleEnd }

fn scale(criterion: Criterion, ends: Ends) -> Scale {
  direction = if criterion.is_more_better { "more" } else { "less" }
  Scale.between(criterion, ends.worst, ends.best) else fail calls.invalid(
    "This has to be {direction} than the figure that earns nothing.",
    field: "ends.{criterion.name}.best",
  )
}

// Sets the figures that earn none of a criterion's share, and all of it.
pub view ScalesForm(on.close) {
  fn save(ends: ByCriterion<Ends>) {
    scales = ByCriterion {
      evenness: scale(:evenness, ends.evenness),
      energy: scale(:energy, ends.energy),
      cost: scale(:cost, ends.cost),
      spill: scale(:spill, ends.spill),
    }

    desk.change(it => it.brief.scales = scales)
    on.close()
  }

  <dialog.AlertDialog aria-label="Scoring scales" on.close={on.close()}>
    // allow(unchecked-edit): Only what she has typed can differ from what's saved.
    <form id="scales-form" on.submit={save(form)}>
      <h2>"Scoring scales"</h2>
      <p class="hint">
        "Every option is scored on these scales, and never against the other options."
      </p>
      for criterion in Criterion.all {
        (worst, best) = desk.brief.scales.at(criterion).worst_and_best(criterion)
        <div class="fields" role="group" aria-label={criterion.label}>
          <p>
            <b>"{criterion.label} ({criterion.unit})"</b>
            <br/>
            <span class="hint">{criterion.measure}</span>
          </p>
          <NumberField label="Earns nothing" name="ends.{criterion.name}.worst" value={worst}/>
          <NumberField label="Earns 100%" name="ends.{criterion.name}.best" value={best}/>
        </div>
      }
      <SaveOrCancel form_id="scales-form" on.cancel={on.close()}/>
    </form>
  </dialog.AlertDialog>
}
