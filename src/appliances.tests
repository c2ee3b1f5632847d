import ./schedule

test "an hour's demand adds up what's on" {
  demand = Demand.of(
    [
      Appliance { name: "light", count: 4, watts: 5, schedule: schedule.parse("mon", "18-20") },
      Appliance { name: "television", watts: 60, schedule: schedule.parse("mon", "19-21") },
    ],
    :jan,
  )

  expect demand.running_watts[17..22] == [0, 20, 80, 60, 0]
  expect demand.starting_watts == demand.running_watts
  expect demand.joules[19] == 80 * 3600
}

test "a motor's starts take energy, and it draws full power however briefly it runs" {
  fridge = Appliance {
    name: "fridge",
    watts: 100,
    schedule: schedule.parse("daily", "0-24"),
    minutes_per_hour: 20,
    extra_start_watts: 500,
    starts_per_hour: 4,
  }

  demand = Demand.of([fridge], :jan)
  expect demand.joules[0] == 100 * 1200 + 500 * 4 * 3
  expect demand.running_watts[0] == 100 and demand.starting_watts[0] == 600
}

test "each of a row's motors takes energy to start, but they start one at a time" {
  fans = Appliance {
    name: "fan",
    count: 3,
    watts: 40,
    schedule: schedule.parse("mon", "0-1"),
    extra_start_watts: 60,
    starts_per_hour: 2,
  }

  demand = Demand.of([fans], :jan)
  expect demand.joules[..2] == [120 * 3600 + 6 * 60 * 3, 0]
  expect demand.starting_watts[..2] == [180, 0]
}

test "only the hardest start among the motors that are on counts" {
  fans = Appliance {
    name: "fan",
    count: 2,
    watts: 40,
    schedule: schedule.parse("mon", "11-14"),
    extra_start_watts: 60,
  }

  pump = Appliance {
    name: "pump",
    watts: 200,
    schedule: schedule.parse("mon", "12-13"),
    extra_start_watts: 800,
  }

  expect Demand.of([fans, pump], :jan).starting_watts[10..14] == [0, 140, 1080, 140]
}

test "an appliance only draws in its own months" {
  pump = Appliance {
    name: "pump",
    watts: 200,
    schedule: schedule.parse("mon", "12-13"),
    months: schedule.parse_months("nov-feb"),
    extra_start_watts: 800,
  }

  expect Demand.of([pump], each(:nov, :feb)).starting_watts[12] == 1000
  expect Demand.of([pump], each(:mar, :oct)) == Demand.of([], :jan)
}
