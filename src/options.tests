import ./helpers { outage }

fn scenario_of(arguments: Str) -> Scenario {
  cli.parse<Options>("paddy-ring", arguments.words().list()).scenario()
}

test "with no options, five paddies share a calm hour" {
  expect scenario_of("") == Scenario {
    plan: Plan { paddies: 5, turn_seconds: 600 },
    seconds: 3600,
    seed: 1,
    faults: Faults {
      loss: 0,
      late: 0,
      repeat: 0,
      max_delay: 60,
      crash_every: none,
      max_downtime: 600,
      until: none,
    },
    crashes: [],
    cuts: [],
  }
}

// No two values are alike, and none is a default, so an option can't be swapped or ignored.
test "each option sets its own part of the scenario" {
  arguments = """
    --paddies 7 --turn 2m --for 3h --seed -4 --loss 11 --late 12 --repeat 13 --max-delay 14s
    --crash-every 15m --max-downtime 16s --faults-until 2h
    --crash 7@1m+5s --crash 1@0s+1h --cut 3@20s+1m30s
    --share 7=17s --share 1=18m --make-up 19s --shut-time 8s
    """
  expect scenario_of(arguments) == Scenario {
    plan: Plan {
      paddies: 7,
      turn_seconds: 120,
      shares: Map.of_pairs([(6, 17), (0, 1080)]),
      make_up: 19,
      shut_seconds: 8,
    },
    seconds: 10_800,
    seed: -4,
    faults: Faults {
      loss: 11,
      late: 12,
      repeat: 13,
      max_delay: 14,
      crash_every: 900,
      max_downtime: 16,
      until: 7200,
    },
    crashes: [outage(6, 60, 65), outage(0, 0, 3600)],
    cuts: [outage(2, 20, 110)],
  }
}

test "a gate may take anything less than half of the shortest share that a paddy really has" {
  (arguments, seconds) = each(
    ("--shut-time 4m59s", 299),
    ("--turn 3s --shut-time 1s", 1),
    ("--share 2=41s --shut-time 20s", 20),
    ("--paddies 2 --turn 1s --share 1=5m --share 2=6m --shut-time 2m", 120),
  )
  expect scenario_of(arguments).plan.shut_seconds == seconds
}
