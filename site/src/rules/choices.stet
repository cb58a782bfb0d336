// What the engineer has chosen in a scheme's form. It's laid over the saved scheme, so whatever she
// hasn't touched takes another tab's changes.
import ./allocation { Allocation, Fitting }
import ./candidate { Candidate }
import ./lantern { LanternName }
import ./scheme { Scheme }
import ./street { Column, Street }

// A column keeps its own lantern even while that's the main one, so she can try each in turn.
type Pick = follows | own(LanternName)

fn pick_of(lantern: LanternName, main: LanternName) -> Pick {
  if lantern == main { :follows } else { :own(lantern) }
}

pub type Choices { main: LanternName? = none, picks: Map<Column, Pick> = Map() }

pub fn Choices.new() -> Choices { Choices {} }

pub fn Choices.main_lantern(self, saved: Scheme) -> LanternName { @main else saved.lanterns().main }

pub fn Choices.lantern_on(self, column: Column, saved: Scheme) -> LanternName {
  match @pick_for(column, saved) {
    :follows => @main_lantern(saved)
    :own(lantern) => lantern
  }
}

fn Choices.pick_for(self, column: Column, saved: Scheme) -> Pick {
  @picks.get(column) else pick_of(saved.lanterns().on(column), saved.lanterns().main)
}

pub fn Choices.over(self, saved: Scheme, street: Street) -> Scheme {
  claim result == Scheme { ..saved, flat_lanterns: result.flat_lanterns }
  claim result.lanterns().main == @main_lantern(saved)
  claim every column in street.columns {
    result.lanterns().on(column) == @lantern_on(column, saved)
  }

  main = @main_lantern(saved)
  all = street.columns.map(column => Fitting { column, lantern: @lantern_on(column, saved) })
  saved.with_lanterns(Allocation { main, others: all.filter(it => it.lantern != main) })
}

pub fn Choices.put(edit self, lantern: LanternName, column: Column, saved: Scheme) {
  claim @lantern_on(column, saved) == lantern and @main == old @main
  claim (@pick_for(column, saved) is :follows) == (lantern == @main_lantern(saved))
  claim every other: Column {
    other == column or @pick_for(other, saved) == (old self).pick_for(other, saved)
  }

  @picks[column] = pick_of(lantern, @main_lantern(saved))
}

// Only the columns that a fill has changed count as touched.
pub fn Choices.take_on(edit self, filled: Candidate, saved: Scheme, street: Street) {
  for column in street.columns {
    lantern = filled.lanterns.on(column).name
    if lantern != @lantern_on(column, saved) { @put(lantern, column, saved) }
  }
}

pub fn Choices.set_main(edit self, lantern: LanternName) {
  claim every saved: Scheme { @main_lantern(saved) == lantern }

  // It changes the columns that follow, and they go on following. The rest keep their own.
  claim every saved: Scheme {
    every column: Column {
      @pick_for(column, saved) == (old self).pick_for(column, saved)
        and @lantern_on(column, saved) == match @pick_for(column, saved) {
          :follows => lantern
          :own(kept) => kept
        }
    }
  }

  @main = lantern
}

// After another tab has changed a street's columns, a pick moves with its column or goes with it.
// A column that's moved keeps its place in the list.
pub fn Choices.move_with_columns(edit self, before: [Column], after: [Column]) {
  var picks = Map<Column, Pick>()
  for entry, column in before {
    pick = @picks.get(column) else continue
    if after.has(column) {
      picks[column] = pick
    } else if after.size == before.size and not before.has(after[entry]) {
      picks[after[entry]] = pick
    }
  }

  @picks = picks
}

spec fn Choices.with_main(self, lantern: LanternName) -> Choices {
  var changed = self
  changed.set_main(lantern)
  changed
}

// A main lantern that she only passes through leaves no trace, and nor does changing it back.
pub proof fn trying_a_main_lantern_loses_nothing(
  choices: Choices,
  tried: LanternName,
  wanted: LanternName,
  saved: Scheme,
  column: Column,
) {
  spec after = choices.with_main(tried).with_main(wanted).lantern_on(column, saved)
  claim after == choices.with_main(wanted).lantern_on(column, saved)
  claim if wanted == choices.main_lantern(saved) { after == choices.lantern_on(column, saved) }
}
