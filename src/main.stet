// The command: it reads a scenario from its options, simulates it and prints the report.
import cli
import io
import ./controller { Plan, Positive }
import ./report { report }
import ./scenario { Faults, Percent, Scenario }
import ./timeline { Timeline }

type Count = Int where it >= 1, "has to be at least 1"

type Seconds = Duration
  where is_whole_seconds(it) and it >= 1s, "has to be whole seconds, and at least 1s"

fn is_whole_seconds(duration: Duration) -> Bool { duration.micros() % 1_000_000 == 0 }

// Simulates sluice controllers that pass a watering turn around a ring, and reports who watered
// when and why any pauses happened. There are no faults unless you ask for them.
data Options {
  paddies: Count = 5,           // how many paddies share the canal
  turn: Seconds = 10m,          // how long each waters
  length: Seconds = 1h,         // how long to simulate
  seed: Int = 1,                // the same seed gives the same run
  loss: Percent = 0,            // the share of messages that are lost
  late: Percent = 0,            // the share of messages that are delayed
  repeat: Percent = 0,          // the share of messages that arrive twice
  max_delay: Seconds = 1m,      // the longest that a message or its repeat is delayed
  crash_every: Seconds?,        // crash each controller at random, this often on average
  max_downtime: Seconds = 10m,  // the longest that a random crash lasts
  faults_until: Seconds?,       // when the random faults end
}

Options is cli.Cli {
  length as "--for",
  loss as "--loss PERCENT",
  late as "--late PERCENT",
  repeat as "--repeat PERCENT"
}

fn Options.scenario(self) -> Scenario {
  Scenario {
    plan: Plan { paddies: @paddies, turn_seconds: @turn.seconds() },
    seconds: @length.seconds(),
    seed: @seed,
    faults: Faults {
      loss: @loss,
      late: @late,
      repeat: @repeat,
      max_delay: @max_delay.seconds(),
      crash_every: if @crash_every is some(mean) { mean.seconds() } else { none },
      max_downtime: @max_downtime.seconds(),
      until: @faults_until?.seconds(),
    },
  }
}

fn main() -> u8 {
  options = cli.read<Options>("paddy-ring") catch e { return cli.report(e) }
  text = report(options.paddies, Timeline.of(options.scenario()))
  io.with_stdout(add => add(text)) catch e {
    return io.report(1, "paddy-ring: the report is incomplete: {e}")
  }

  0
}
