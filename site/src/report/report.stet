// The committee report. It's drawn from the project alone, so a trial on the strips can't reach it.
import icons { Icon }
import locale
import ../rules/project { Cover }
import ../rules/street { Side }
import ../state/desk
import ../words/findings
import ../words/streets
import ./implications { Costs, Darkness }
import ./method { Assumptions, Scoring }
import ./options { Options }
import ./schedule { Schedule }
import ./tipping { TippingPoints }

pub view Report() {
  <div class="desk">
    <article class="paper light">
      <Heading cover={desk.project.cover}/>
      <section class="recommendation">
        <h3>"Recommendation"</h3>
        <p><strong>"{findings.headline(desk.appraisal, desk.street)}."</strong></p>
        <p>{findings.reasons(desk.appraisal, desk.street)}</p>
        if findings.firmness(desk.appraisal, desk.sensitivities) is some(sentence) {
          <p>{sentence}</p>
        }
        if findings.late_night_caveat(desk.appraisal) is some(sentence) { <p>{sentence}</p> }
      </section>
      <section class="site">
        <h3>"The street"</h3>
        <p>"{streets.description(desk.street)} Only the lanterns would be replaced."</p>
        <p>{Side.all.map(side => streets.positions(desk.street, side)).join(" ")}</p>
      </section>
      if not desk.appraisal.options.is_empty() and not desk.street.columns.is_empty() {
        if desk.appraisal.recommended() is some(best) and best.candidate.is_scheme {
          <Schedule candidate={best.candidate} street={desk.street}/>
        }
        <Options/>
        if desk.appraisal.leader is not none { <TippingPoints/> }
        <Darkness/>
        <Costs/>
        <Scoring/>
        <Assumptions/>
      }
    </article>
    <CoverFields cover={desk.project.cover}/>
  </div>
}

view Heading(cover: Cover) {
  var today = locale.local_date(Clock.now())

  // The report may be left open for days before it's printed.
  task keep_date {
    loop {
      await sleep(10s)
      @today = locale.local_date(Clock.now())
    }
  }

  <header>
    <p class="kind">"Report for decision"</p>
    <h2>"Replacement lanterns for {desk.street.name}"</h2>
    <dl>
      if not cover.committee.is_blank() { <dt>"To"</dt><dd>{cover.committee}</dd> }
      if not cover.author.is_blank() { <dt>"From"</dt><dd>{cover.author}</dd> }
      if @today is some(day) { <dt>"Date"</dt><dd>{locale.date(day, style: :long)}</dd> }
    </dl>
  </header>
}

view CoverFields(cover: Cover) {
  <aside class="panel stack">
    <label>
      "Committee"
      <input
        value={cover.committee}
        on.input={desk.change(it => it.cover.committee = copy value, control: :committee)}
      />
    </label>
    <label>
      "Author"
      <input
        value={cover.author}
        on.input={desk.change(it => it.cover.author = copy value, control: :author)}
      />
    </label>
    <button class="primary" on.click={Window.print()}>
      <Icon name={icons.printer}/>"Print the report"
    </button>
  </aside>
}
