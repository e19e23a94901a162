// These tests run the real main on a simulated machine.
import server/scenarios { CommandResult, run_command }

fn with_tool(scene: fn()) { scenarios.run(main, autostart: false, scene) }

test "a calm run reports each turn and handover" with scenarios {
  with_tool(() => {
    expect run_command("--paddies 2 --turn 1m --for 2m30s") == CommandResult {
      stdout: """
           Time  Length  What happened
        0:00:00      2s  pause: handing over to paddy 1
        0:00:02      1m  paddy 1 waters
        0:01:02      3s  pause: handing over to paddy 2
        0:01:05      1m  paddy 2 waters
        0:02:05      3s  pause: handing over to paddy 1
        0:02:08     22s  paddy 1 waters

        Paddy  Turns  Drew for  Of that, left open
            1      2     1m22s                  0s
            2      1        1m                  0s

        Paused for: 8s
        Tokens replaced: 0
        Messages: 60 sent, 0 lost, 0 delayed, 0 repeated

        """,
    }
  })
}

test "a seed repeats its run, and another gives a different one" with scenarios {
  faulty =
    "--turn 1m --for 20m --loss 20 --late 10 --repeat 10 --crash-every 10m --faults-until 15m"
  with_tool(() => {
    first = run_command("{faulty} --seed 1")
    expect first.exit_code == 0 and first.stdout.contains("0:15:00          * random faults end")
    expect run_command("{faulty} --seed 1") == first
    expect run_command("{faulty} --seed 2") != first
  })
}

test "an option that's out of range is refused" with scenarios {
  (arguments, message) = each(
    ("--paddies 0", "--paddies: has to be at least 1"),
    ("--loss 101", "--loss: has to be from 0 to 100"),
    ("--turn 0s", "--turn: has to be whole seconds"),
    ("--for 1500ms", "--for: has to be whole seconds"),
  )
  with_tool(() => {
    result = run_command(arguments)
    expect result.exit_code == 2 and result.stdout == "" and result.stderr.contains(message)
  })
}
