// What the engineer has chosen in a scheme's form. It's laid over the saved scheme, so whatever she
// hasn't touched follows another tab's changes.
import ./candidate { Candidate }
import ./lantern { LanternName }
import ./scheme { Scheme, Swap }
import ./street { Column, Street }

type Pick = main | other(LanternName)

pub type Choices { main: LanternName? = none, picks: Map<Column, Pick> = Map() }

pub fn Choices.new() -> Choices { Choices {} }

pub fn Choices.main_lantern(self, saved: Scheme) -> LanternName { @main else saved.main }

pub fn Choices.lantern_on(self, column: Column, saved: Scheme) -> LanternName {
  match @pick_for(column, saved) {
    :main => @main_lantern(saved)
    :other(lantern) => lantern
  }
}

fn Choices.pick_for(self, column: Column, saved: Scheme) -> Pick {
  lantern = saved.lantern_on(column)
  @picks.get(column) else if lantern == saved.main { :main } else { :other(lantern) }
}

pub fn Choices.over(self, saved: Scheme, street: Street) -> Scheme {
  claim result == Scheme { ..saved, main: @main_lantern(saved), others: result.others }
  claim every column in street.columns { result.lantern_on(column) == @lantern_on(column, saved) }

  main = @main_lantern(saved)
  swaps = street.columns.map(column => Swap { column, lantern: @lantern_on(column, saved) })
  Scheme { ..saved, main, others: swaps.filter(swap => swap.lantern != main) }
}

pub fn Choices.put(edit self, lantern: LanternName, column: Column) {
  @picks[column] = :other(lantern)
}

// Only the columns that a fill has changed count as touched.
pub fn Choices.take_on(edit self, filled: Candidate, saved: Scheme, street: Street) {
  for column in street.columns {
    lantern = filled.lantern_on(column).name
    if lantern != @lantern_on(column, saved) { @put(lantern, column) }
  }
}

pub fn Choices.set_main(edit self, lantern: LanternName, saved: Scheme, street: Street) {
  spec before = old self
  claim @main_lantern(saved) == lantern

  // It changes the columns that had the main lantern, and no others.
  claim every column in street.columns {
    had = before.lantern_on(column, saved)
    @lantern_on(column, saved) == if had == before.main_lantern(saved) { lantern } else { had }
  }

  replaced = Pick.other(@main_lantern(saved))
  for entry, column in street.columns {
    invariant every other: Column {
      was = before.pick_for(other, saved)
      @pick_for(other, saved) == was or (was == replaced and @pick_for(other, saved) is :main)
    }

    invariant every done in street.columns[..entry] { @pick_for(done, saved) != replaced }

    if @pick_for(column, saved) == replaced { @picks[column] = :main }
  }

  @main = lantern
}

// After another tab has changed a street's columns, a pick moves with its column or goes with it.
// A column that's moved keeps its place in the list.
pub fn Choices.follow(edit self, before: [Column], after: [Column]) {
  var picks = Map<Column, Pick>()
  for entry, column in before {
    pick = @picks.get(column) else continue
    if after.has(column) {
      picks[column] = pick
    } else if after.size == before.size and not before.has(after[entry]) {
      picks[after[entry]] = pick
    }
  }

  @picks = picks
}

spec fn with_main(
  choices: Choices,
  lantern: LanternName,
  saved: Scheme,
  street: Street,
) -> Choices {
  var changed = choices
  changed.set_main(lantern, saved, street)
  changed
}

// A main lantern that she only passes through leaves no trace, and nor does changing it back.
pub proof fn trying_a_main_lantern_loses_nothing(
  choices: Choices,
  tried: LanternName,
  wanted: LanternName,
  saved: Scheme,
  street: Street,
) {
  spec direct = with_main(choices, wanted, saved, street)
  spec roundabout = with_main(with_main(choices, tried, saved, street), wanted, saved, street)
  claim every column in street.columns {
    roundabout.lantern_on(column, saved) == direct.lantern_on(column, saved)
  }

  claim if wanted == choices.main_lantern(saved) {
    every column in street.columns {
      roundabout.lantern_on(column, saved) == choices.lantern_on(column, saved)
    }
  }
}
