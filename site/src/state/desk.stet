// The project that the engineer is working on, and what follows from it.
import ../rules/samples { sample_project }

pub var project = sample_project()

pub live street = @project.street()
pub live brief = @project.brief
pub live appraisal = @project.appraisal()

// Which of the style sheet's ten colours a lantern has.
pub fn colour_of(name: Str) -> Int {
  (@project.catalogue.find_where(listing => listing.lantern.name == name) else 0) % 10
}

pub fn choose_street(name: Str) { @project.choose_street(name) }
