// These tests run the real main on a simulated machine. Those in runs/ check its whole reports.
import server/scenarios { CommandResult, run_command }

pub fn with_tool(scene: fn()) { scenarios.run(main, autostart: false, scene) }

// The command has to succeed, and print this and nothing else.
pub fn expect_report(arguments: Str, stdout: Str) {
  with_tool(() => { expect run_command(arguments) == CommandResult { stdout } })
}

test "a seed repeats its run, and another gives a different one" with scenarios {
  faulty =
    "--turn 1m --for 20m --loss 20 --late 10 --repeat 10 --crash-every 10m --faults-until 15m"
  with_tool(() => {
    first = run_command("{faulty} --seed 1")
    expect first.exit_code == 0 and first.stdout.contains("0:15:00          * random faults end")
    expect run_command("{faulty} --seed 1") == first
    expect run_command("{faulty} --seed 2") != first
  })
}

// In three seconds, the first paddy announces its turn to the two others, and those that hear
// answer.
test "each fault of the network is counted under its own name" with scenarios {
  (fault, counts) = each(
    ("--loss 100", "2 sent, 2 lost, 0 delayed, 0 repeated"),
    ("--late 100", "4 sent, 0 lost, 4 delayed, 0 repeated"),
    ("--repeat 100", "6 sent, 0 lost, 0 delayed, 6 repeated"),
  )
  with_tool(() => {
    result = run_command("--paddies 3 --for 3s --max-delay 1s {fault}")
    expect result.stdout.ends_with("Messages: {counts}\n")
  })
}

test "an option that's out of range is refused" with scenarios {
  (arguments, message) = each(
    ("--paddies 0", "--paddies: has to be at least 1"),
    ("--paddies 9223372036854775807", "--paddies: is too large"),
    ("--loss 101", "--loss: has to be from 0 to 100"),
    ("--late 101", "--late: has to be from 0 to 100"),
    ("--repeat -1", "--repeat: has to be from 0 to 100"),
    ("--max-delay 0s", "--max-delay: has to be whole seconds"),
    ("--max-downtime 0s", "--max-downtime: has to be whole seconds"),
    ("--crash-every 0s", "--crash-every: has to be whole seconds"),
    ("--turn 0s", "--turn: has to be whole seconds"),
    ("--crash 6@1m+1m", "--crash names a paddy that isn't on the canal"),
    ("--cut 6@1m+1m", "--cut names a paddy that isn't on the canal"),
    ("--paddies 3 --cut 4@1m+1m", "--cut names a paddy that isn't on the canal"),
    ("--crash 0@1m+1m", "has to be PADDY@START+LENGTH"),
    ("--crash 1", "has to be PADDY@START+LENGTH"),
    ("--crash 1@1500ms+1m", "has to be PADDY@START+LENGTH"),
    ("--crash 1@1m", "has to be PADDY@START+LENGTH"),
    ("--crash 1@-1m+5m", "has to be PADDY@START+LENGTH"),
    ("--cut 1@1m+0s", "has to be PADDY@START+LENGTH"),
    ("--for 1500ms", "--for: has to be whole seconds"),
    ("--paddies 3 --share 4=5m", "--share names a paddy that isn't on the canal"),
    ("--paddies 3 --share 2=5m --share 2=5m", "--share gives one paddy two shares"),
    ("--share 2=5m --share 1=5m --share 02=6m", "--share gives one paddy two shares"),
    ("--make-up 0s", "--make-up: has to be whole seconds"),
    ("--make-up 1500ms", "--make-up: has to be whole seconds"),
    ("--make-up soon", "--make-up has to be a length of time"),
    ("--share 0=5m", "--share has to be PADDY=TIME"),
    ("--share 2", "--share has to be PADDY=TIME"),
    ("--share 2=", "--share has to be PADDY=TIME"),
    ("--share 2=0s", "--share has to be PADDY=TIME"),
    ("--share 2=-5m", "--share has to be PADDY=TIME"),
    ("--share 2=1500ms", "--share has to be PADDY=TIME"),
    ("--shut-time 0s", "--shut-time: has to be whole seconds"),
    ("--shut-time 1500ms", "--shut-time: has to be whole seconds"),
    ("--shut-time=-5s", "--shut-time"),
    ("--shut-time soon", "--shut-time has to be a length of time"),
    ("--shut-time 5m", "--shut-time has to be less than half"),
    ("--shut-time 2000000000h", "--shut-time"),
    ("--paddies 3 --share 2=40s --shut-time 20s", "--shut-time has to be less than half"),
    ("--paddies 2 --turn 40s --share 2=1h --shut-time 20s", "--shut-time has to be less than half"),
  )
  with_tool(() => {
    result = run_command(arguments)
    expect result.exit_code == 2 and result.stdout == "" and result.stderr.contains(message)
  })
}

test "the help lists --shut-time" with scenarios {
  with_tool(() => {
    expect run_command("--help").stdout.contains("--shut-time TIME")
  })
}
