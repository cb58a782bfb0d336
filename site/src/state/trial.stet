// What the engineer is trying out on the strips. It's kept apart from the project, so it's never
// saved, and neither the appraisal nor the report reads it.
import ../rules/light { Night }
import ../rules/street { Column }
import ./desk

pub var is_late = false
pub var failed: Column? = none

pub live is_on = @is_late or @failed is not none
pub live failed_number = @failed.map(column => desk.street.number_of(column))

pub live night = Night {
  output_percent: if @is_late { desk.brief.running.dimmed_percent } else { 100 },
  failed: @failed,
}

// Once the street has changed, the failed column may not be there any more.
task mend_lamp {
  restart on desk.street

  claim never uses Storage.set

  @failed = none
}

pub fn set_late(is_dimmed: Bool) { @is_late = is_dimmed }

pub fn toggle_lamp(column: Column) {
  @failed = if @failed == column { none } else { column }
}

pub fn fail_lamp(number: Int?) {
  @failed = if number is some(chosen) { desk.street.column_numbered(chosen) } else { none }
}
