// The candidates side by side.
import ../state/desk
import ../words/findings
import ./brief_panel { BriefPanel }
import ./option_card { OptionCard }
import ./strip { Key }
import ./trial_bar { TrialBar }

pub view Compare() {
  <div class="compare">
    <section class="comparison" aria-label="Candidates">
      <div class="verdict">
        <h2 aria-live="polite">{findings.headline(desk.appraisal, desk.street)}</h2>
        <p>{findings.reasons(desk.appraisal, desk.street)}</p>
      </div>
      <TrialBar/>
      <div class="options">
        for option in desk.appraisal.options { <OptionCard option={option}/> }
      </div>
      <Key minimum={desk.brief.minimum}/>
    </section>
    <BriefPanel/>
  </div>
}
