// An appraisal of replacement lanterns for the existing columns of one street.
import icons { Icon }
import ./state/desk
import ./views/compare { Compare }

view Page() {
  <div class="app">
    <header class="masthead">
      <h1><Icon name={icons.lamp_ceiling}/>"Street Lantern Options Appraisal"</h1>
      <select
        aria-label="Street to appraise"
        value={desk.street.name}
        on.change={desk.choose_street(value)}
      >
        for street in desk.project.streets key street.name {
          <option value={street.name}>{street.name}</option>
        }
      </select>
    </header>
    <main><Compare/></main>
  </div>
}
