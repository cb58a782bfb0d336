// The part of a candidate's card that follows the trial. It's given a candidate and not an option,
// so it has no points or place to show.
import ../rules/candidate { Candidate }
import ../rules/street { Column }
import ../rules/survey { Survey }
import ../state/desk
import ../state/trial
import ../words/units
import ./strip { Strip }

pub view TrialStrip(candidate: Candidate) {
  live minimum = desk.brief.minimum
  live survey = Survey(desk.street, candidate, trial.night)

  <Strip
    street={desk.street}
    candidate={candidate}
    night={trial.night}
    survey={@survey}
    minimum={@minimum}
    orientation={:upright}
  >
    view marker(column) { <LampSwitch column={column}/> }
  </Strip>
  <p class="caption unlit" class.has-dark={@survey.darkest() < @minimum}>
    <strong>{units.darkness(@survey, @minimum)}</strong>
    <span>"Darkest {@survey.darkest()} lux"</span>
  </p>
}

view LampSwitch(column: Column) {
  // Pressing a lamp can't change the project, from which the ranking is worked out.
  claim never uses Storage.set

  number = desk.street.number_of(column)

  <button
    class="lamp"
    aria-label="Knock out lamp {number}"
    aria-pressed={trial.failed == column}
    on.click={trial.toggle_lamp(column)}
  >
    "{number}"
  </button>
}
