import ./fixtures { globe, running }

test "dimming saves energy only in the late hours" {
  expect globe.watt_hours_a_year(running) == 30 * 2100 + 15 * 2000
  expect globe.watt_hours_a_year(Running { ..running, dimmed_percent: 100 }) == 30 * 4100
}

test "a lantern that lasts twelve years is bought and fitted three times" {
  // 93 kWh a year for 25 years at 25p is £581.25.
  expect globe.cost(running) == Cost { lanterns: 900, electricity: 581, upkeep: 200 }
  expect globe.cost(running).total() == 1681
  expect Lantern { ..globe, life: 25 }.cost(running).lanterns == 300
}
