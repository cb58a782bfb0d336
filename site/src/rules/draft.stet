// A scheme while its form is open. Another tab may change the project at any moment, so a draft is
// the project as it now is, with the engineer's unsaved choices laid over it.
//
// - If that tab edits the scheme or its street, the draft changes too, except where she has chosen.
// - If it chooses another street, the draft stays with its own.
// - If it renames or deletes the scheme or its street, the draft falls back on its own copy, so
//   that the form still has something to show. `Project.save_scheme` then refuses it.
import ./candidate { Candidate }
import ./choices { Choices }
import ./lantern { LanternName }
import ./project { Project }
import ./scheme { Scheme }
import ./street { Column, Street }

// The name that she types isn't read until she saves. Till then, a screen reader calls a new
// scheme's plan "Plan with the new scheme".
const stand_in_name = "the new scheme"

pub type Draft {
  // The name of the scheme that's being edited. It's none for a new one.
  pub readonly replaces: LanternName?,
  scheme_as_opened: Scheme,
  street_last_seen: Street,
  choices: Choices,
}

// It's of the chosen street. A new scheme starts with the catalogue's first lantern on every
// column.
pub fn Draft.new(project: Project, existing: Scheme?) -> Draft {
  street = project.street()
  scheme = existing else Scheme(street.name, stand_in_name, project.catalogue[0].lantern.name)
  Draft {
    replaces: existing?.name,
    scheme_as_opened: scheme,
    street_last_seen: street,
    choices: Choices(),
  }
}

pub fn Draft.street(self, project: Project) -> Street {
  project.streets.first_where(it => it.name == @scheme_as_opened.street) else @street_last_seen
}

// The scheme without her choices.
fn Draft.saved(self, project: Project) -> Scheme {
  name = @replaces else return @scheme_as_opened
  project.schemes.first_where(it => it.is_called(@scheme_as_opened.street, name))
    else @scheme_as_opened
}

// The scheme with her choices, which is what the form shows and saves.
pub fn Draft.scheme(self, project: Project) -> Scheme {
  @choices.over(@saved(project), @street(project))
}

pub fn Draft.has_unsaved_choices(self, project: Project) -> Bool {
  @scheme(project) != Choices().over(@saved(project), @street(project))
}

pub fn Draft.set_main(edit self, lantern: LanternName) { @choices.set_main(lantern) }

pub fn Draft.put(edit self, lantern: LanternName, column: Column, project: Project) {
  @choices.put(lantern, column, @saved(project))
}

pub fn Draft.take_fill(edit self, filled: Candidate, project: Project) {
  @choices.take_on(filled, @saved(project), @street(project))
}

// Her choices go by the columns' places, so this has to hear of each change to the street.
pub fn Draft.catch_up_with(edit self, street: Street) {
  @choices.move_with_columns(@street_last_seen.columns, street.columns)
  @street_last_seen = copy street
}
