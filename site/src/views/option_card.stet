// One candidate's column in the comparison.
import ../drawing/colours { colour_of }
import ../rules/criteria { Criterion }
import ../rules/option { Option }
import ../rules/scoring { full_marks }
import ../state/desk
import ../words/schemes
import ../words/units
import ./trial_strip { TrialStrip }

pub view OptionCard(option: Option) {
  live candidate = option.candidate

  <article
    class="option colour-{colour_of(option.name, desk.on_offer).name}"
    class.leader={desk.appraisal.recommended()?.name == option.name}
    aria-label={option.name}
  >
    <header>
      <h3>{option.name}</h3>
      <Standing option={option}/>
      <p class="hint">
        if @candidate.is_scheme {
          {schemes.what_goes_where(@candidate, desk.street, desk.project.catalogue)}
        } else {
          main = @candidate.lanterns.main
          "{main.watts} W · {main.lumens.with_commas()} lm"
        }
      </p>
    </header>
    <TrialStrip candidate={@candidate}/>
    <Breakdown option={option}/>
  </article>
}

pub view Standing(option: Option) {
  if desk.appraisal.recommended()?.name == option.name {
    <span class="badge success">"Recommended"</span>
  } else if desk.appraisal.place_of(option) is some(place) {
    <span class="badge">"Ranked {place}"</span>
  } else if option.at_full.darkest() >= desk.brief.minimum {
    <span class="badge danger">"Dark when dimmed"</span>
  } else {
    <span class="badge danger">"Below minimum"</span>
  }
}

// An option's total, and beneath it the contributions that it's the sum of.
pub view Breakdown(option: Option) {
  tally = desk.appraisal.tally(option)

  <div class="breakdown" class.ruled-out={not option.qualifies}>
    <p>
      <span class="hint">"Total out of {full_marks}"</span>
      <strong class="total">"{tally.total}"</strong>
    </p>
    <dl>
      for criterion in Criterion.all {
        score = option.scores.at(criterion)
        measured = units.figure(criterion, option.figures.at(criterion))
        <div>
          <dt>{criterion.label}</dt>
          <dd class="contribution">"{tally.contributions.at(criterion)}"</dd>
          <dd class="working hint">
            "{measured} earns {score}% of {units.share(desk.brief.weights, criterion)}"
          </dd>
          <dd class="bar" aria-hidden="true"><span style.width="{score}%"></span></dd>
        </div>
      }
    </dl>
  </div>
}
