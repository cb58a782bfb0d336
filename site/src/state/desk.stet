// The project that the engineer is working on, and what follows from it.
import ../rules/criteria { Criterion }
import ../rules/project { Project }
import ../rules/samples { sample_project }
import ../rules/sensitivity { Sensitivity }

pub var project = sample_project()

pub live street = @project.street()
pub live brief = @project.brief
pub live appraisal = @project.appraisal()

pub live sensitivities =
  Criterion.all.map(it => Sensitivity(@appraisal.options, @brief.weights, it))

// Which of the style sheet's ten colours a lantern has.
pub fn colour_of(name: Str) -> Int {
  (@project.catalogue.find_where(listing => listing.lantern.name == name) else 0) % 10
}

pub fn change<E>(make_change: pure fn(edit Project) fails E) fails E { make_change(edit @project) }

pub fn choose_street(name: Str) { change(it => it.choose_street(name)) }

pub fn set_weight(criterion: Criterion, to: Int) {
  change(it => it.brief.set_weight(criterion, to))
}
