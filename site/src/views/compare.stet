// The candidates side by side.
import ../state/desk
import ../state/navigation
import ../words/findings
import ./brief_panel { BriefPanel }
import ./option_card { OptionCard }
import ./strip { Key }
import ./trial_bar { TrialBar }

pub view Compare() {
  <div class="compare">
    <section class="sheet" aria-label="Comparison">
      <hgroup class="verdict">
        <h2 aria-live="polite">{findings.headline(desk.appraisal, desk.street)}</h2>
        <p>{findings.reasons(desk.appraisal, desk.street)}</p>
      </hgroup>
      if desk.street.columns.is_empty() {
        <div class="panel empty">
          <button class="primary" on.click={navigation.open(:street)}>"Enter the columns"</button>
        </div>
      } else if desk.appraisal.options.is_empty() {
        <div class="panel empty">
          <button class="primary" on.click={navigation.open(:lanterns)}>"Choose lanterns"</button>
        </div>
      } else {
        <TrialBar/>
        <div class="options">
          for option in desk.appraisal.options { <OptionCard option={option}/> }
        </div>
        <Key minimum={desk.brief.minimum} has_mixture={desk.appraisal.has_mixture()}/>
      }
    </section>
    <BriefPanel/>
  </div>
}
