// The command line, and the scenario that it describes.
import cli
import time
import ./canal { Plan }
import ./scenario { Faults, Outage, Percent, Scenario }

// No list can be longer than that, though memory runs out much sooner.
pub type Count = Int where it >= 1, "has to be at least 1", it <= 1 << 48, "is too large"

pub type Seconds = Duration
  where is_whole_seconds(it) and it >= 1s, "has to be whole seconds, and at least 1s"

fn is_whole_seconds(duration: Duration) -> Bool { duration.micros() % 1_000_000 == 0 }

// Simulates sluice controllers that pass a watering turn around a ring, and reports who watered
// when and why any pauses happened. There are no faults unless you ask for them.
pub data Options {
  paddies: Count = 5,           // how many paddies share the canal
  turn: Seconds = 10m,          // how long each waters, unless it has its own share
  share: List<ShareOption>,     // give a paddy its own length of turn, as in 2=15m for paddy 2
  make_up: Seconds?,            // make up lost water, in turns up to this much longer than a share
  shut_time: Seconds?,          // how long a gate takes to close, as the last part of its turn
  length: Seconds = 1h,         // how long to simulate
  seed: Int = 1,                // the same seed gives the same run
  loss: Percent = 0,            // the share of messages that are lost
  late: Percent = 0,            // of those that aren't lost, the share that are delayed
  repeat: Percent = 0,          // of those that aren't lost, the share that arrive twice
  max_delay: Seconds = 1m,      // the longest that a message is delayed, or its repeat lags it
  crash_every: Seconds?,        // crash each controller at random, after this long up on average
  max_downtime: Seconds = 10m,  // the longest that a random crash lasts
  faults_until: Seconds?,       // when the random faults end
  crash: List<OutageOption>,    // crash a controller, as in 2@15m+5m for paddy 2, from 15m, for 5m
  cut: List<OutageOption>,      // cut a controller off from the network, in the same way
}
  where share.all(option => option.number <= paddies),
    "--share names a paddy that isn't on the canal",
    names_each_once(share), "--share gives one paddy two shares",
    leaves_time_to_water(shut_time, paddies, turn, share),
    "--shut-time has to be less than half of every paddy's share",
    names_only_paddies(crash, paddies), "--crash names a paddy that isn't on the canal",
    names_only_paddies(cut, paddies), "--cut names a paddy that isn't on the canal"

pub Options is cli.Cli {
  share as "--share PADDY=TIME",
  length as "--for",
  loss as "--loss PERCENT",
  late as "--late PERCENT",
  repeat as "--repeat PERCENT",
  crash as "--crash PADDY@START+LENGTH",
  cut as "--cut PADDY@START+LENGTH"
}

pub fn Options.scenario(self) -> Scenario {
  Scenario {
    plan: Plan {
      paddies: @paddies,
      turn_seconds: @turn.seconds(),
      shares: Map.of(@share, option => (option.number - 1, option.length.seconds())),
      make_up: if @make_up is some(extra) { extra.seconds() } else { none },
      shut_seconds: @shut_time?.seconds() else 0,
    },
    seconds: @length.seconds(),
    seed: @seed,
    faults: Faults {
      loss: @loss,
      late: @late,
      repeat: @repeat,
      max_delay: @max_delay.seconds(),
      crash_every: if @crash_every is some(mean) { mean.seconds() } else { none },
      max_downtime: @max_downtime.seconds(),
      until: @faults_until?.seconds(),
    },
    crashes: @crash.map(option => option.outage()),
    cuts: @cut.map(option => option.outage()),
  }
}

// A share as the user writes it, with paddies counted from 1.
pub type ShareOption { number: Count, length: Seconds }

pub ShareOption is Shown {
  fn text(self) -> Text { "{@number}={@length}" }
}

pub ShareOption is FromText {
  misfit = "has to be PADDY=TIME in whole seconds, and at least 1s, such as 2=15m"

  fn read(text: Str) -> ShareOption? {
    (number, some(length)) = text.cut('=') else return none
    ShareOption {
      number: try Count.of(try number.to_int()),
      length: try Seconds.of(try time.parse_duration(length)),
    }
  }
}

fn names_each_once(shares: [ShareOption]) -> Bool {
  Set.of(shares.map(share => share.number)).size == shares.size
}

// A turn may be as short as half a share. `turn` is nobody's share if each paddy has its own.
fn leaves_time_to_water(
  shut_time: Seconds?,
  paddies: Int,
  turn: Seconds,
  shares: [ShareOption],
) -> Bool {
  closing = shut_time else return true
  shares.all(share => 2 * closing.seconds() < share.length.seconds())
    and (shares.size == paddies or 2 * closing.seconds() < turn.seconds())
}

// An outage as the user writes it, with paddies counted from 1.
pub type OutageOption { number: Count, start: Duration, length: Seconds }

pub OutageOption is Shown {
  fn text(self) -> Text { "{@number}@{@start}+{@length}" }
}

pub OutageOption is FromText {
  misfit = "has to be PADDY@START+LENGTH in whole seconds, such as 2@15m+5m"

  fn read(text: Str) -> OutageOption? {
    (number, some(times)) = text.cut('@') else return none
    (start_text, some(length)) = times.cut('+') else return none
    start = try time.parse_duration(start_text)
    if start < 0s or not is_whole_seconds(start) { return none }
    OutageOption {
      number: try Count.of(try number.to_int()),
      start,
      length: try Seconds.of(try time.parse_duration(length)),
    }
  }
}

fn OutageOption.outage(self) -> Outage {
  Outage { paddy: @number - 1, start: @start.seconds(), end: @start.seconds() + @length.seconds() }
}

fn names_only_paddies(outages: [OutageOption], paddies: Int) -> Bool {
  outages.all(outage => outage.number <= paddies)
}
