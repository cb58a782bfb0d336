// The project that the engineer is working on, and what follows from it. Every change is saved in
// the browser at once, and can be undone.
import storage
import extra/undo { History }
import ../rules/criteria { Criterion }
import ../rules/project { Project }
import ../rules/samples { sample_project }
import ../rules/sensitivity

// Work that an earlier version saved stands in until the first change.
live earlier_store = storage.slot("lantern-appraisal", sample_project())

// This is the one area that outlasts a browser's crash.
live store = storage.slot(
  "lantern-appraisal",
  @earlier_store.value,
  area: :unsent,
  on.outside_change: forget_history(),
)

var history = History<Project>.new(max_steps: 200)

// These controls save at every movement or key.
pub type Control = weight(Criterion) | committee | author

// The one that made the latest change. Going on with it is part of the same step.
var in_use: Control? = none

pub live project = @store.value

pub live is_unreadable =
  @store.is_unreadable or (@store.found is none and @earlier_store.is_unreadable)

pub live street = @project.street()
pub live brief = @project.brief
pub live schemes = @project.schemes_here()
pub live on_offer = @project.on_offer()
pub live appraisal = @project.appraisal()
pub live sensitivities = sensitivity.of_each_weight(@appraisal)

pub live can_undo = @history.can_undo()
pub live can_redo = @history.can_redo()

pub fn change<E>(make_change: pure fn(edit Project) fails E, control: Control? = none) fails E {
  before = copy @project
  @store.change(make_change)
  if @project == before { return }
  if control is none or control != @in_use { @history.record(before) }
  @in_use = control
}

pub fn replace_all(next: Project) { change(it => it = copy next) }

pub fn choose_street(name: Str) { change(it => it.choose_street(name)) }

pub fn set_weight(criterion: Criterion, to: Int) {
  change(it => it.brief.set_weight(criterion, to), control: :weight(criterion))
}

pub fn undo() {
  var earlier = copy @project
  if @history.undo(edit earlier) { @store.set(earlier) }
  @in_use = none
}

pub fn redo() {
  var later = copy @project
  if @history.redo(edit later) { @store.set(later) }
  @in_use = none
}

// After another tab has saved, Undo here would erase that tab's work.
fn forget_history() {
  @history.clear()
  @in_use = none
}
