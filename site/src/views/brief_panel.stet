// The controls for what the engineer asks of a lantern.
import ../drawing/colours { colour_of }
import ../rules/brief { Brief }
import ../rules/sensitivity { Sensitivity }
import ../rules/weights { max_weight }
import ../state/desk
import ../words/findings
import ./scales_form { ScalesForm }
import ./tick_boxes { LanternBox, SchemeBox }

pub view BriefPanel() {
  var is_editing_scales = false

  <aside aria-label="Brief">
    <section class="panel">
      <header>
        <h2>"Weights"</h2>
        <button class="link" on.click={@is_editing_scales = true}>"Change the scales"</button>
      </header>
      <p class="hint">"The band under each slider shows which option would win there."</p>
      for found in desk.sensitivities { <WeightSlider found={found}/> }
    </section>
    <Requirements brief={desk.brief}/>
    <section class="panel">
      <h2>"Candidates"</h2>
      <div class="tick-boxes">
        for listing in desk.project.catalogue key listing.lantern.name {
          <LanternBox listing={listing}/>
        }
        for scheme in desk.schemes key scheme.name { <SchemeBox scheme={scheme}/> }
      </div>
    </section>
  </aside>
  if @is_editing_scales { <ScalesForm on.close={@is_editing_scales = false}/> }
}

view WeightSlider(found: Sensitivity) {
  criterion = found.criterion

  <div class="weight weight-{criterion.name}">
    <label>
      <span><b>{criterion.label}</b><small>{criterion.measure}</small></span>
      <input
        inputmode="numeric"
        aria-label="{criterion.label} weight"
        value={found.weight}
        on.change={desk.set_weight(criterion, value)}
      />
    </label>
    <input
      type="range"
      aria-label="{criterion.label} slider"
      min="0"
      max={max_weight}
      value={found.weight}
      on.input={desk.set_weight(criterion, value)}
    />
    <div class="leads" aria-hidden="true">
      for lead in found.leads() {
        name = desk.appraisal.options[lead.leader].name
        <span
          class="colour-{colour_of(name, desk.on_offer).name}"
          style.flex-grow={lead.to - lead.from + 1}
          title="{name} wins from {lead.from} to {lead.to}"
        >
          if lead.to - lead.from >= 15 { {name} }
        </span>
      }
    </div>
    <p class="tipping hint">{findings.tipping_note(found, desk.appraisal.options)}</p>
    // A street with no columns has no cards, and no figures to speak of.
    if not desk.street.columns.is_empty()
        and findings.off_the_scale(desk.appraisal, criterion) is some(warning) {
      <p class="off-scale hint">{warning}</p>
    }
  </div>
}

view Requirements(brief: Brief) {
  <section class="panel requirements">
    <h2>"Requirements"</h2>
    <label>
      <span>"Minimum light (lux)"<small class="muted">"From 0.01 to 50"</small></span>
      <input
        aria-label="Minimum light (lux)"
        inputmode="decimal"
        value={brief.minimum}
        on.change={desk.change(it => it.brief.minimum = value)}
      />
    </label>
    <label>
      <span>"Late-night output (%)"<small class="muted">"From 10 to 100"</small></span>
      <input
        aria-label="Late-night output (%)"
        inputmode="numeric"
        value={brief.running.dimmed_percent}
        on.change={desk.change(it => it.brief.running.dimmed_percent = value)}
      />
    </label>
    <label>
      <span>"Electricity (p per kWh)"<small class="muted">"Up to 200"</small></span>
      <input
        aria-label="Electricity (p per kWh)"
        inputmode="decimal"
        value={brief.running.tariff}
        on.change={desk.change(it => it.brief.running.tariff = value)}
      />
    </label>
    <label>
      "Hold the minimum late at night too"
      <input
        type="checkbox"
        role="switch"
        checked={brief.holds_when_dimmed}
        on.change={desk.change(it => it.brief.holds_when_dimmed = checked)}
      />
    </label>
  </section>
}
