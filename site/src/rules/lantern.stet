// A lantern's data sheet, and what one of them costs to own.
import json { Json }

pub const appraisal_years = 25
pub const full_hours_a_year = 2100
pub const dimmed_hours_a_year = 2000
pub const fitting_pounds = 90
pub const upkeep_pounds_a_year = 8

pub type LanternName = Text
  where not it.is_blank() and it.char_count() <= 30, "Give a name of up to 30 letters."

pub type Description = Text where it.char_count() <= 80, "Keep it to 80 letters."
pub type Lumens = Int where 200 <= it <= 20_000, "Enter 200 to 20,000 lumens."
pub type Watts = Int where 1 <= it <= 250, "Enter whole watts, from 1 to 250."
pub type Price = Int where 0 <= it <= 5000, "Enter whole pounds, up to 5,000."
pub type Life = Int where 1 <= it <= 50, "Enter whole years, from 1 to 50."
pub type Heights = Decimal(2)
pub type Reach = Heights where 0.2 <= it <= 4, "Enter 0.2 to 4."

// Each reach is the distance from the column, in column heights, at which the light on the ground
// has fallen to a quarter of what it is at the column's foot.
pub data Lantern is Json {
  key name: LanternName,
  description: Description,
  lumens: Lumens,
  watts: Watts,
  price: Price,
  life: Life,
  reach_along: Reach,
  reach_across: Reach,
  reach_behind: Reach,
}

pub type DimmedPercent = Int where 10 <= it <= 100, "Enter a whole percentage, from 10 to 100."
pub type Pence = Decimal(1)
pub type Tariff = Pence where 0 <= it <= 200, "Enter up to 200 pence, to one decimal place."

// How the borough runs its lights: their output late at night, and the price of a kWh.
pub data Running { dimmed_percent: DimmedPercent, tariff: Tariff }

pub fn Lantern.watt_hours_a_year(self, running: Running) -> Int {
  @watts * (full_hours_a_year + dimmed_hours_a_year * running.dimmed_percent / 100)
}

// How many have to be bought, one after another, to keep a column lit for the whole period.
pub fn Lantern.purchases(self) -> Int {
  claim (result - 1) * @life < appraisal_years <= result * @life

  appraisal_years.ceil_div(@life)
}

// What one column costs over the period, in whole pounds.
pub data Cost { lanterns: Size, electricity: Size, upkeep: Size }

pub fn Cost.total(self) -> Int { @lanterns + @electricity + @upkeep }

pub fn Lantern.cost(self, running: Running) -> Cost {
  watt_hours = @watt_hours_a_year(running) * appraisal_years

  // There are 1,000 watt-hours in a kWh, and 1,000 of the tariff's units in a pound.
  millionths = watt_hours * running.tariff.units
  Cost {
    lanterns: @purchases() * (@price + fitting_pounds),
    electricity: (millionths + 500_000) / 1_000_000,
    upkeep: upkeep_pounds_a_year * appraisal_years,
  }
}
