// The controls for trying the street dimmed, or with a lamp out.
import icons { Icon }
import ../state/desk
import ../state/trial

pub view TrialBar() {
  // None of these controls can change the project, from which the ranking is worked out.
  claim never uses Storage.set

  <div class="trial">
    <div class="segmented" role="group" aria-label="Output shown">
      <button aria-pressed={not trial.is_late} on.click={trial.set_late(false)}>
        <Icon name={icons.sunset}/>"Full output"
      </button>
      <button aria-pressed={trial.is_late} on.click={trial.set_late(true)}>
        <Icon name={icons.moon}/>"Late night"
      </button>
    </div>
    <select aria-label="Failed lamp" value={trial.failed_number} on.change={trial.fail_lamp(value)}>
      <option value="">"All lamps working"</option>
      for number in 1..=desk.street.columns.size {
        <option value="{number}">"Lamp {number} out"</option>
      }
    </select>
    <p class="hint" class.trying={trial.is_on}>
      if trial.is_on {
        "The strips show your trial. The scores and ranking ignore it."
      } else {
        "Press a numbered lamp to knock it out."
      }
    </p>
  </div>
}
