// The candidates side by side.
import ../state/desk
import ./option_card { OptionCard }
import ./strip { Key }

pub view Compare() {
  <div class="compare">
    <section class="comparison" aria-label="Candidates">
      <div class="options">
        for option in desk.appraisal.options { <OptionCard option={option}/> }
      </div>
      <Key minimum={desk.brief.minimum}/>
    </section>
  </div>
}
