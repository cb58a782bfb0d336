// An appraisal of replacement lanterns for the existing columns of one street.
import icons { Icon }
import widgets/tabs
import ./state/desk
import ./state/navigation { Section }
import ./views/compare { Compare }
import ./views/lanterns { Lanterns }

view Page() {
  <div class="app">
    <header class="masthead">
      <h1><Icon name={icons.lamp_ceiling}/>"Street Lantern Options Appraisal"</h1>
      <tabs.Tabs
        id="sections"
        class="sections"
        aria-label="Sections"
        items={Section.all}
        selected={navigation.section}
        on.select={navigation.open(value)}
      >
        view label(section) { {section.label} }
      </tabs.Tabs>
      <select
        aria-label="Street to appraise"
        value={desk.street.name}
        on.change={desk.choose_street(value)}
      >
        for street in desk.project.streets key street.name {
          <option value={street.name}>{street.name}</option>
        }
      </select>
    </header>
    <main>
      <tabs.Panel id="sections">
        match navigation.section {
          :lanterns => <Lanterns/>
          :compare => <Compare/>
        }
      </tabs.Panel>
    </main>
  </div>
}
