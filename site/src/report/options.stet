// The report's account of each option.
import ../rules/light { all_working }
import ../rules/option { Option }
import ../state/desk
import ../views/option_card { Breakdown, Standing }
import ../views/strip { Key, Strip }
import ../words/schemes
import ../words/units

pub view Options() {
  <section>
    <h3>"The options"</h3>
    <p>
      "Each plan shows the street at full output, with all lamps working. Each total is the sum of "
      "the four contributions beneath it."
    </p>
    <Key minimum={desk.brief.minimum} has_mixture={desk.appraisal.has_mixture()}/>
    for option in desk.appraisal.best_first() { <Entry option={option}/> }
  </section>
}

view Entry(option: Option) {
  (candidate, survey, minimum) = (option.candidate, option.at_full, desk.brief.minimum)
  main = candidate.lanterns.main

  <div class="entry">
    <header>
      <h4>{option.name}</h4>
      <span class="hint">
        if candidate.is_scheme {
          {schemes.what_goes_where(candidate, desk.street, desk.project.catalogue)}
        } else {
          {main.description}
        }
      </span>
      <Standing option={option}/>
    </header>
    <Strip
      street={desk.street}
      candidate={candidate}
      night={all_working}
      survey={survey}
      minimum={minimum}
      orientation={:level}
    >
      view marker(column) { <span class="lamp">"{desk.street.number_of(column)}"</span> }
    </Strip>
    <p class="levels hint">
      if not candidate.is_scheme { "{main.watts} W and {main.lumens.with_commas()} lumens. " }
      "The pavements average {survey.average} lux, and {survey.darkest()} at their darkest. "
      "{units.darkness(survey, minimum)}."
    </p>
    <Breakdown option={option}/>
  </div>
}
