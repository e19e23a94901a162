// The command: it reads a scenario from its options, simulates it and prints the report.
import cli
import io
import ./options { Options }
import ./report { report }
import ./timeline { Timeline }

fn main() -> u8 {
  chosen = cli.read<Options>("paddy-ring") catch e { return cli.report(e) }
  scenario = chosen.scenario()
  text = report(scenario.plan, Timeline.of(scenario))
  io.with_stdout(add => add(text)) catch e {
    return io.report(1, "paddy-ring: the report is incomplete: {e}")
  }

  0
}
