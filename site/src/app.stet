// An appraisal of replacement lanterns for the existing columns of one street.
import icons { Icon }
import widgets/dialog
import widgets/shortcuts { Command }
import widgets/tabs
import widgets/toasts
import widgets/tooltips
import ./report/report { Report }
import ./state/desk
import ./state/navigation { Section }
import ./views/compare { Compare }
import ./views/lanterns { Lanterns }
import ./views/scheme_list { SchemeList }
import ./views/street_editor { StreetEditor }
import ./views/tools { Tools }

// Undo doesn't outlast a reload, so she's always asked before the whole of her work is replaced.
claim before desk.replace_all(_) { dialog.confirm returned true }

type Shortcut = undo | redo

const commands = [
  Command { id: Shortcut.undo, label: "Undo", keys: "mod+z" },
  Command { id: Shortcut.redo, label: "Redo", keys: "mod+shift+z" },
]

view Page() {
  var listener = shortcuts.Listener()

  fn press(key: KeyEvent) {
    match @listener.press(key, commands) else return {
      :undo => desk.undo()
      :redo => desk.redo()
    }
  }

  <div class="app" on.keydown={press(event)}>
    <Masthead/>
    <main>
      if desk.is_unreadable {
        <p class="alert warning">
          "The work saved in this browser can't be read, so these are the samples."
        </p>
      }
      <tabs.Panel id="sections">
        match navigation.section {
          :street => <StreetEditor/>
          :lanterns => {
            <Lanterns/>
            <SchemeList/>
          }
          :compare => <Compare/>
          :report => <Report/>
        }
      </tabs.Panel>
    </main>
    <dialog.ConfirmDialog/>
    <toasts.ToastList/>
    <tooltips.Tooltips/>
  </div>
}

view Masthead() {
  <header class="masthead">
    <h1><Icon name={icons.lamp_ceiling}/>"Street Lantern Options Appraisal"</h1>
    <tabs.Tabs
      id="sections"
      class="sections"
      aria-label="Sections"
      items={Section.all}
      selected={navigation.section}
      on.select={navigation.open(value)}
    >
      view label(section) { {section.label} }
    </tabs.Tabs>
    <select
      aria-label="Street to appraise"
      value={desk.street.name}
      on.change={desk.choose_street(value)}
    >
      for street in desk.project.streets key street.name {
        <option value={street.name}>{street.name}</option>
      }
    </select>
    <Tools/>
  </header>
}
