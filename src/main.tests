// These tests run the real main on a simulated machine.
import server/scenarios { CommandResult, run_command }

fn with_tool(scene: fn()) { scenarios.run(main, autostart: false, scene) }

test "a calm run reports each turn and handover" with scenarios {
  with_tool(() => {
    expect run_command("--paddies 2 --turn 1m --for 2m30s") == CommandResult {
      stdout: """
           Time  Length  What happened
        0:00:00      2s  pause: handing over to paddy 1
        0:00:02      1m  paddy 1 waters
        0:01:02      3s  pause: handing over to paddy 2
        0:01:05      1m  paddy 2 waters
        0:02:05      3s  pause: handing over to paddy 1
        0:02:08     22s  paddy 1 waters

        Paddy  Turns  Drew for  Of that, left open
            1      2     1m22s                  0s
            2      1        1m                  0s

        Paused for: 8s
        Tokens replaced: 0
        Messages: 60 sent, 0 lost, 0 delayed, 0 repeated

        """,
    }
  })
}

test "a seed repeats its run, and another gives a different one" with scenarios {
  faulty =
    "--turn 1m --for 20m --loss 20 --late 10 --repeat 10 --crash-every 10m --faults-until 15m"
  with_tool(() => {
    first = run_command("{faulty} --seed 1")
    expect first.exit_code == 0 and first.stdout.contains("0:15:00          * random faults end")
    expect run_command("{faulty} --seed 1") == first
    expect run_command("{faulty} --seed 2") != first
  })
}

// In three seconds, the first paddy announces its turn to the two others, and those that hear
// answer.
test "each fault of the network is counted under its own name" with scenarios {
  (fault, counts) = each(
    ("--loss 100", "2 sent, 2 lost, 0 delayed, 0 repeated"),
    ("--late 100", "4 sent, 0 lost, 4 delayed, 0 repeated"),
    ("--repeat 100", "6 sent, 0 lost, 0 delayed, 6 repeated"),
  )
  with_tool(() => {
    result = run_command("--paddies 3 --for 3s --max-delay 1s {fault}")
    expect result.stdout.ends_with("Messages: {counts}\n")
  })
}

test "an option that's out of range is refused" with scenarios {
  (arguments, message) = each(
    ("--paddies 0", "--paddies: has to be at least 1"),
    ("--paddies 9223372036854775807", "--paddies: is too large"),
    ("--loss 101", "--loss: has to be from 0 to 100"),
    ("--late 101", "--late: has to be from 0 to 100"),
    ("--repeat -1", "--repeat: has to be from 0 to 100"),
    ("--max-delay 0s", "--max-delay: has to be whole seconds"),
    ("--max-downtime 0s", "--max-downtime: has to be whole seconds"),
    ("--crash-every 0s", "--crash-every: has to be whole seconds"),
    ("--turn 0s", "--turn: has to be whole seconds"),
    ("--crash 6@1m+1m", "--crash names a paddy that isn't on the canal"),
    ("--cut 6@1m+1m", "--cut names a paddy that isn't on the canal"),
    ("--crash 0@1m+1m", "has to be PADDY@START+LENGTH"),
    ("--crash 1", "has to be PADDY@START+LENGTH"),
    ("--crash 1@1500ms+1m", "has to be PADDY@START+LENGTH"),
    ("--crash 1@1m", "has to be PADDY@START+LENGTH"),
    ("--crash 1@-1m+5m", "has to be PADDY@START+LENGTH"),
    ("--cut 1@1m+0s", "has to be PADDY@START+LENGTH"),
    ("--for 1500ms", "--for: has to be whole seconds"),
    ("--paddies 3 --share 4=5m", "--share names a paddy that isn't on the canal"),
    ("--paddies 3 --share 2=5m --share 2=5m", "--share gives one paddy two shares"),
    ("--share 2=5m --share 1=5m --share 02=6m", "--share gives one paddy two shares"),
    ("--make-up 0s", "--make-up: has to be whole seconds"),
    ("--make-up 1500ms", "--make-up: has to be whole seconds"),
    ("--make-up soon", "--make-up has to be a length of time"),
    ("--share 0=5m", "--share has to be PADDY=TIME"),
    ("--share 2", "--share has to be PADDY=TIME"),
    ("--share 2=", "--share has to be PADDY=TIME"),
    ("--share 2=0s", "--share has to be PADDY=TIME"),
    ("--share 2=-5m", "--share has to be PADDY=TIME"),
    ("--share 2=1500ms", "--share has to be PADDY=TIME"),
    ("--shut-time 0s", "--shut-time: has to be whole seconds"),
    ("--shut-time 1500ms", "--shut-time: has to be whole seconds"),
    ("--shut-time=-5s", "--shut-time"),
    ("--shut-time soon", "--shut-time has to be a length of time"),
    ("--shut-time 5m", "--shut-time has to be less than half"),
    ("--shut-time 2000000000h", "--shut-time"),
    ("--paddies 3 --share 2=40s --shut-time 20s", "--shut-time has to be less than half"),
    ("--paddies 2 --turn 40s --share 2=1h --shut-time 20s", "--shut-time has to be less than half"),
  )
  with_tool(() => {
    result = run_command(arguments)
    expect result.exit_code == 2 and result.stdout == "" and result.stderr.contains(message)
  })
}

test "scripted crashes and cuts are reported with the pauses that they cause" with scenarios {
  with_tool(() => {
    result = run_command("--for 55m --crash 2@15m+10m --cut 3@30m+10m --crash 5@48m+15m")
    expect result == CommandResult {
      stdout: """
           Time  Length  What happened
        0:00:00      2s  pause: handing over to paddy 1
        0:00:02     10m  paddy 1 waters
        0:10:02      3s  pause: handing over to paddy 2
        0:10:05   4m55s  paddy 2 waters
        0:15:00          * paddy 2 crashes
        0:15:00     10m  paddy 2 keeps drawing: its gate was left open, so the others wait
        0:25:00          * paddy 2 restarts
        0:25:00      5s  pause: paddy 3 has a majority, but paddy 2 hasn't confirmed that its gate is shut
        0:25:05          * paddy 3 replaces the token: 5 approved, and paddy 2 confirmed its gate shut
        0:25:05      3s  pause: handing over to paddy 3
        0:25:08     10m  paddy 3 waters
        0:30:00          * paddy 3 is cut off from the network
        0:35:08   4m55s  pause: paddy 4 has a majority, but paddy 3 hasn't confirmed that its gate is shut
        0:40:00          * paddy 3 is reconnected
        0:40:03          * paddy 4 replaces the token: 5 approved, and paddy 3 confirmed its gate shut
        0:40:03      3s  pause: handing over to paddy 4
        0:40:06     10m  paddy 4 waters
        0:48:00          * paddy 5 crashes
        0:50:06     30s  pause: the token went to paddy 5, whose controller is down
        0:50:36     15s  pause: paddy 4 is collecting approvals for a new token
        0:50:51          * paddy 4 replaces the token: 4 approved, and paddy 4 confirmed its gate shut
        0:50:51      3s  pause: handing over to paddy 1
        0:50:54    4m6s  paddy 1 waters

        Paddy  Turns  Drew for  Of that, left open
            1      2     14m6s                  0s
            2      1    14m55s                 10m
            3      1       10m                  0s
            4      1       10m                  0s
            5      0        0s                  0s

        Paused for: 5m59s
        Tokens replaced: 3
        Messages: 5296 sent, 576 lost, 0 delayed, 0 repeated

        """,
    }
  })
}

// Each crash begins just as the token arrives. A lone paddy passes it to itself.
test "a token that came while its controller was down isn't blamed on the network" with scenarios {
  outage = each("--paddies 3 --crash 2@23s+2s", "--paddies 1 --crash 1@21s+3s")
  with_tool(() => {
    report = run_command("--turn 20s --for 40s {outage}").stdout
    expect report.ends_with("0 lost, 0 delayed, 0 repeated\n")
    expect not report.contains("lost or delayed")
    expect report.contains("missed the token while its controller was down")
  })
}

test "shares alone set each turn, and the table shows who's owed" with scenarios {
  with_tool(() => {
    result = run_command("--paddies 3 --for 45m --share 2=20m --share 3=5m --crash 3@32m+8m")
    expect result == CommandResult {
      stdout: """
           Time  Length  What happened
        0:00:00      2s  pause: handing over to paddy 1
        0:00:02     10m  paddy 1 waters
        0:10:02      3s  pause: handing over to paddy 2
        0:10:05     20m  paddy 2 waters
        0:30:05      3s  pause: handing over to paddy 3
        0:30:08   1m52s  paddy 3 waters
        0:32:00          * paddy 3 crashes
        0:32:00      8m  paddy 3 keeps drawing: its gate was left open, so the others wait
        0:40:00          * paddy 3 restarts
        0:40:00      3s  pause: paddy 1 has a majority, but paddy 3 hasn't confirmed that its gate is shut
        0:40:03          * paddy 1 replaces the token: 3 approved, and paddy 3 confirmed its gate shut
        0:40:03      3s  pause: handing over to paddy 1
        0:40:06   4m54s  paddy 1 waters

        Paddy  Turns  Drew for  Of that, left open  Share    Owed  Longest dry
            1      2    14m54s                  0s    10m    5m6s        30m4s
            2      1       20m                  0s    20m      0s       14m55s
            3      1     9m52s                  8m     5m  -4m52s        30m8s

        Paused for: 14s
        Tokens replaced: 1
        Messages: 2044 sent, 0 lost, 0 delayed, 0 repeated

        """,
    }
  })
}

test "a turn that a crash cut short is made up over the next laps" with scenarios {
  with_tool(() => {
    result = run_command("--paddies 3 --for 90m --make-up 6m --crash 2@10m6s+1s")
    expect result == CommandResult {
      stdout: """
           Time  Length  What happened
        0:00:00      2s  pause: handing over to paddy 1
        0:00:02     10m  paddy 1 waters
        0:10:02      3s  pause: handing over to paddy 2
        0:10:05      1s  paddy 2 waters
        0:10:06          * paddy 2 crashes
        0:10:06      1s  paddy 2 keeps drawing: its gate was left open, so the others wait
        0:10:07          * paddy 2 restarts
        0:10:07     29s  pause: paddy 2 lost the token when it crashed
        0:10:36      1s  pause: paddy 2 is collecting approvals for a new token
        0:10:37      1s  pause: paddy 3 is collecting approvals for a new token
        0:10:38          * paddy 3 replaces the token: 3 approved, and paddy 2 confirmed its gate shut
        0:10:38      3s  pause: handing over to paddy 3
        0:10:41     10m  paddy 3 waters
        0:20:41      3s  pause: handing over to paddy 1
        0:20:44     10m  paddy 1 waters
        0:30:44      3s  pause: handing over to paddy 2
        0:30:47     16m  paddy 2 waters, allowed 16m as it's behind
        0:46:47      3s  pause: handing over to paddy 3
        0:46:50     10m  paddy 3 waters
        0:56:50      3s  pause: handing over to paddy 1
        0:56:53     10m  paddy 1 waters
        1:06:53      3s  pause: handing over to paddy 2
        1:06:56  13m58s  paddy 2 waters, allowed 13m58s as it's behind
        1:20:54      3s  pause: handing over to paddy 3
        1:20:57    9m3s  paddy 3 waters

        Paddy  Turns  Drew for  Of that, left open  Share  Owed  Longest dry
            1      3       30m                  0s    10m    0s        26m9s
            2      3       30m                  1s    10m    0s       20m40s
            3      3     29m3s                  0s    10m   57s        26m9s

        Paused for: 57s
        Tokens replaced: 1
        Messages: 4294 sent, 0 lost, 0 delayed, 0 repeated

        """,
    }
  })
}

test "a paddy whose gate was left open gets shorter turns, but at least half its share"
    with scenarios {
  with_tool(() => {
    result = run_command("--paddies 3 --for 85m --share 2=5m1s --make-up 5m --crash 2@15m+4m")
    expect result == CommandResult {
      stdout: """
           Time  Length  What happened
        0:00:00      2s  pause: handing over to paddy 1
        0:00:02     10m  paddy 1 waters
        0:10:02      3s  pause: handing over to paddy 2
        0:10:05   4m55s  paddy 2 waters
        0:15:00          * paddy 2 crashes
        0:15:00      4m  paddy 2 keeps drawing: its gate was left open, so the others wait
        0:19:00          * paddy 2 restarts
        0:19:00      5s  pause: paddy 3 has a majority, but paddy 2 hasn't confirmed that its gate is shut
        0:19:05          * paddy 3 replaces the token: 3 approved, and paddy 2 confirmed its gate shut
        0:19:05      3s  pause: handing over to paddy 3
        0:19:08     10m  paddy 3 waters
        0:29:08      3s  pause: handing over to paddy 1
        0:29:11     10m  paddy 1 waters
        0:39:11      3s  pause: handing over to paddy 2
        0:39:14   2m31s  paddy 2 waters, allowed 2m31s as it's ahead
        0:41:45      3s  pause: handing over to paddy 3
        0:41:48     10m  paddy 3 waters
        0:51:48      3s  pause: handing over to paddy 1
        0:51:51     10m  paddy 1 waters
        1:01:51      3s  pause: handing over to paddy 2
        1:01:54   3m37s  paddy 2 waters, allowed 3m37s as it's ahead
        1:05:31      3s  pause: handing over to paddy 3
        1:05:34     10m  paddy 3 waters
        1:15:34      3s  pause: handing over to paddy 1
        1:15:37   9m23s  paddy 1 waters

        Paddy  Turns  Drew for  Of that, left open  Share  Owed  Longest dry
            1      4    39m23s                  0s    10m   37s        19m9s
            2      3     15m3s                  4m   5m1s    0s       20m14s
            3      3       30m                  0s    10m    0s        19m8s

        Paused for: 34s
        Tokens replaced: 1
        Messages: 4009 sent, 0 lost, 0 delayed, 0 repeated

        """,
    }
  })
}

test "a paddy that was cut off for whole laps is due a share for each" with scenarios {
  with_tool(() => {
    result = run_command("--paddies 3 --for 2h --share 3=15m --make-up 1h --cut 1@15m+50m")
    expect result == CommandResult {
      stdout: """
           Time  Length  What happened
        0:00:00      2s  pause: handing over to paddy 1
        0:00:02     10m  paddy 1 waters
        0:10:02      3s  pause: handing over to paddy 2
        0:10:05     10m  paddy 2 waters
        0:15:00          * paddy 1 is cut off from the network
        0:20:05      3s  pause: handing over to paddy 3
        0:20:08     15m  paddy 3 waters
        0:35:08      3s  pause: handing over to paddy 2
        0:35:11     10m  paddy 2 waters
        0:45:11      3s  pause: handing over to paddy 3
        0:45:14     15m  paddy 3 waters
        1:00:14      3s  pause: handing over to paddy 2
        1:00:17     10m  paddy 2 waters
        1:05:00          * paddy 1 is reconnected
        1:10:17      6s  pause: paddy 1 has a majority, but paddy 2 hasn't confirmed that its gate is shut
        1:10:23          * paddy 1 replaces the token: 3 approved, and paddy 2 confirmed its gate shut
        1:10:23      3s  pause: handing over to paddy 3
        1:10:26     15m  paddy 3 waters
        1:25:26      3s  pause: handing over to paddy 1
        1:25:29     30m  paddy 1 waters, allowed 30m as it's behind
        1:55:29      3s  pause: handing over to paddy 2
        1:55:32   4m28s  paddy 2 waters

        Paddy  Turns  Drew for  Of that, left open  Share   Owed  Longest dry
            1      2       40m                  0s    10m     0s     1h15m27s
            2      4    34m28s                  0s    10m  5m32s       45m15s
            3      3       45m                  0s    15m     0s       34m34s

        Paused for: 32s
        Tokens replaced: 1
        Messages: 6405 sent, 1786 lost, 0 delayed, 0 repeated

        """,
    }
  })
}

test "a make-up turn that's cut short says what it was allowed, and the rest carries on"
    with scenarios {
  with_tool(() => {
    result = run_command("--paddies 3 --for 80m --make-up 10m --crash 2@5m+8m --crash 2@50m+30s")
    expect result == CommandResult {
      stdout: """
           Time  Length  What happened
        0:00:00      2s  pause: handing over to paddy 1
        0:00:02     10m  paddy 1 waters
        0:05:00          * paddy 2 crashes
        0:10:02     30s  pause: the token went to paddy 2, whose controller is down
        0:10:32     15s  pause: paddy 1 is collecting approvals for a new token
        0:10:47          * paddy 1 replaces the token: 2 approved, and paddy 1 confirmed its gate shut
        0:10:47      3s  pause: handing over to paddy 3
        0:10:50     10m  paddy 3 waters
        0:13:00          * paddy 2 restarts
        0:20:50      3s  pause: handing over to paddy 1
        0:20:53     10m  paddy 1 waters
        0:30:53      3s  pause: handing over to paddy 2
        0:30:56   19m4s  paddy 2 waters, allowed 20m as it's behind
        0:50:00          * paddy 2 crashes
        0:50:00     30s  paddy 2 keeps drawing: its gate was left open, so the others wait
        0:50:30          * paddy 2 restarts
        0:50:30      1s  pause: paddy 3 is collecting approvals for a new token
        0:50:31          * paddy 3 replaces the token: 3 approved, and paddy 2 confirmed its gate shut
        0:50:31      3s  pause: handing over to paddy 3
        0:50:34     10m  paddy 3 waters
        1:00:34      3s  pause: handing over to paddy 1
        1:00:37     10m  paddy 1 waters
        1:10:37      3s  pause: handing over to paddy 2
        1:10:40   9m20s  paddy 2 waters, allowed 10m26s as it's behind

        Paddy  Turns  Drew for  Of that, left open  Share  Owed  Longest dry
            1      3       30m                  0s    10m    0s       29m44s
            2      2    28m54s                 30s    10m  1m6s       30m56s
            3      2       20m                  0s    10m    0s       29m44s

        Paused for: 1m6s
        Tokens replaced: 2
        Messages: 3702 sent, 0 lost, 0 delayed, 0 repeated

        """,
    }
  })
}

test "each turn of a lone paddy is a lap" with scenarios {
  with_tool(() => {
    result = run_command("--paddies 1 --turn 1m --for 4m --make-up 20s --crash 1@10s+5s")
    expect result == CommandResult {
      stdout: """
           Time  Length  What happened
        0:00:00     10s  paddy 1 waters
        0:00:10          * paddy 1 crashes
        0:00:10      5s  paddy 1 keeps drawing: its gate was left open, so the others wait
        0:00:15          * paddy 1 restarts
        0:00:15     29s  pause: paddy 1 lost the token when it crashed
        0:00:44      1s  pause: paddy 1 is collecting approvals for a new token
        0:00:45          * paddy 1 replaces the token: 1 approved, and paddy 1 confirmed its gate shut
        0:00:45      1s  pause: handing over to paddy 1
        0:00:46   1m20s  paddy 1 waters, allowed 1m20s as it's behind
        0:02:06      1s  pause: handing over to paddy 1
        0:02:07   1m20s  paddy 1 waters, allowed 1m20s as it's behind
        0:03:27      1s  pause: handing over to paddy 1
        0:03:28     32s  paddy 1 waters, allowed 1m5s as it's behind

        Paddy  Turns  Drew for  Of that, left open  Share  Owed  Longest dry
            1      4     3m27s                  5s     1m   33s          31s

        Paused for: 33s
        Tokens replaced: 1
        Messages: 0 sent, 0 lost, 0 delayed, 0 repeated

        """,
    }
  })
}

test "the help lists --shut-time" with scenarios {
  with_tool(() => {
    expect run_command("--help").stdout.contains("--shut-time TIME")
  })
}

test "each turn ends with its gate closing" with scenarios {
  with_tool(() => {
    result = run_command("--paddies 3 --for 31m --shut-time 20s")
    expect result == CommandResult {
      stdout: """
           Time  Length  What happened
        0:00:00      2s  pause: handing over to paddy 1
        0:00:02   9m40s  paddy 1 waters
        0:09:42     20s  paddy 1's gate is closing
        0:10:02      3s  pause: handing over to paddy 2
        0:10:05   9m40s  paddy 2 waters
        0:19:45     20s  paddy 2's gate is closing
        0:20:05      3s  pause: handing over to paddy 3
        0:20:08   9m40s  paddy 3 waters
        0:29:48     20s  paddy 3's gate is closing
        0:30:08      3s  pause: handing over to paddy 1
        0:30:11     49s  paddy 1 waters

        Paddy  Turns  Drew for  Of that, left open
            1      2    10m49s                  0s
            2      1       10m                  0s
            3      1       10m                  0s

        Paused for: 11s
        Tokens replaced: 0
        Messages: 1483 sent, 0 lost, 0 delayed, 0 repeated

        """,
    }
  })
}

test "closing counts as drawn, even if the run ends partway" with scenarios {
  with_tool(() => {
    result = run_command("--paddies 2 --for 25m --share 2=5m --shut-time 45s")
    expect result == CommandResult {
      stdout: """
           Time  Length  What happened
        0:00:00      2s  pause: handing over to paddy 1
        0:00:02   9m15s  paddy 1 waters
        0:09:17     45s  paddy 1's gate is closing
        0:10:02      3s  pause: handing over to paddy 2
        0:10:05   4m15s  paddy 2 waters
        0:14:20     45s  paddy 2's gate is closing
        0:15:05      3s  pause: handing over to paddy 1
        0:15:08   9m15s  paddy 1 waters
        0:24:23     37s  paddy 1's gate is closing

        Paddy  Turns  Drew for  Of that, left open  Share  Owed  Longest dry
            1      2    19m52s                  0s    10m    8s         5m6s
            2      1        5m                  0s     5m    0s        10m5s

        Paused for: 8s
        Tokens replaced: 0
        Messages: 600 sent, 0 lost, 0 delayed, 0 repeated

        """,
    }
  })
}

test "a restart with a shut gate closes nothing" with scenarios {
  with_tool(() => {
    result = run_command("--paddies 3 --for 12m --shut-time 30s --crash 3@1m+2m")
    expect result == CommandResult {
      stdout: """
           Time  Length  What happened
        0:00:00      2s  pause: handing over to paddy 1
        0:00:02   9m30s  paddy 1 waters
        0:01:00          * paddy 3 crashes
        0:03:00          * paddy 3 restarts
        0:09:32     30s  paddy 1's gate is closing
        0:10:02      3s  pause: handing over to paddy 2
        0:10:05   1m55s  paddy 2 waters

        Paddy  Turns  Drew for  Of that, left open
            1      1       10m                  0s
            2      1     1m55s                  0s
            3      0        0s                  0s

        Paused for: 5s
        Tokens replaced: 0
        Messages: 549 sent, 0 lost, 0 delayed, 0 repeated

        """,
    }
  })
}

test "the closing after a restart counts toward what's made up" with scenarios {
  with_tool(() => {
    result = run_command("--paddies 3 --for 52m --make-up 6m --shut-time 10s --crash 2@10m6s+5s")
    expect result == CommandResult {
      stdout: """
           Time  Length  What happened
        0:00:00      2s  pause: handing over to paddy 1
        0:00:02   9m50s  paddy 1 waters
        0:09:52     10s  paddy 1's gate is closing
        0:10:02      3s  pause: handing over to paddy 2
        0:10:05      1s  paddy 2 waters
        0:10:06          * paddy 2 crashes
        0:10:06      5s  paddy 2 keeps drawing: its gate was left open, so the others wait
        0:10:11          * paddy 2 restarts
        0:10:11     10s  paddy 2's gate is closing
        0:10:21     15s  pause: paddy 2 lost the token when it crashed
        0:10:36      2s  pause: paddy 3 is collecting approvals for a new token
        0:10:38          * paddy 3 replaces the token: 3 approved, and paddy 2 confirmed its gate shut
        0:10:38      3s  pause: handing over to paddy 3
        0:10:41   9m50s  paddy 3 waters
        0:20:31     10s  paddy 3's gate is closing
        0:20:41      3s  pause: handing over to paddy 1
        0:20:44   9m50s  paddy 1 waters
        0:30:34     10s  paddy 1's gate is closing
        0:30:44      3s  pause: handing over to paddy 2
        0:30:47  15m50s  paddy 2 waters, allowed 16m as it's behind
        0:46:37     10s  paddy 2's gate is closing
        0:46:47      3s  pause: handing over to paddy 3
        0:46:50   5m10s  paddy 3 waters

        Paddy  Turns  Drew for  Of that, left open  Share   Owed  Longest dry
            1      2       20m                  0s    10m     0s       21m16s
            2      2    16m16s                  5s    10m  3m44s       20m26s
            3      2    15m10s                  0s    10m  4m50s        26m9s

        Paused for: 34s
        Tokens replaced: 1
        Messages: 2468 sent, 0 lost, 0 delayed, 0 repeated

        """,
    }
  })
}

test "a crash stops the motor, and the closing starts over" with scenarios {
  with_tool(() => {
    result = run_command("--paddies 3 --for 15m --shut-time 10s --crash 1@9m58s+8s")
    expect result == CommandResult {
      stdout: """
           Time  Length  What happened
        0:00:00      2s  pause: handing over to paddy 1
        0:00:02   9m50s  paddy 1 waters
        0:09:52      6s  paddy 1's gate is closing
        0:09:58          * paddy 1 crashes
        0:09:58      8s  paddy 1 keeps drawing: its gate was left open, so the others wait
        0:10:06          * paddy 1 restarts
        0:10:06     10s  paddy 1's gate is closing
        0:10:16     14s  pause: paddy 1 lost the token when it crashed
        0:10:30      2s  pause: paddy 2 is collecting approvals for a new token
        0:10:32          * paddy 2 replaces the token: 3 approved, and paddy 1 confirmed its gate shut
        0:10:32      3s  pause: handing over to paddy 2
        0:10:35   4m25s  paddy 2 waters

        Paddy  Turns  Drew for  Of that, left open
            1      1    10m14s                  8s
            2      1     4m25s                  0s
            3      0        0s                  0s

        Paused for: 21s
        Tokens replaced: 1
        Messages: 696 sent, 0 lost, 0 delayed, 0 repeated

        """,
    }
  })
}

test "even the shortest turn waters before it closes" with scenarios {
  with_tool(() => {
    result =
      run_command("--paddies 3 --turn 7s --for 90s --make-up 5s --shut-time 3s --crash 1@4s+12s")
    expect result == CommandResult {
      stdout: """
           Time  Length  What happened
        0:00:00      2s  pause: handing over to paddy 1
        0:00:02      2s  paddy 1 waters
        0:00:04          * paddy 1 crashes
        0:00:04     12s  paddy 1 keeps drawing: its gate was left open, so the others wait
        0:00:16          * paddy 1 restarts
        0:00:16      3s  paddy 1's gate is closing
        0:00:19     14s  pause: paddy 1 lost the token when it crashed
        0:00:33      2s  pause: paddy 2 is collecting approvals for a new token
        0:00:35          * paddy 2 replaces the token: 3 approved, and paddy 1 confirmed its gate shut
        0:00:35      3s  pause: handing over to paddy 2
        0:00:38      4s  paddy 2 waters
        0:00:42      3s  paddy 2's gate is closing
        0:00:45      3s  pause: handing over to paddy 3
        0:00:48      4s  paddy 3 waters
        0:00:52      3s  paddy 3's gate is closing
        0:00:55      3s  pause: handing over to paddy 1
        0:00:58      1s  paddy 1 waters, allowed 4s as it's ahead
        0:00:59      3s  paddy 1's gate is closing
        0:01:02      3s  pause: handing over to paddy 2
        0:01:05      4s  paddy 2 waters
        0:01:09      3s  paddy 2's gate is closing
        0:01:12      3s  pause: handing over to paddy 3
        0:01:15      4s  paddy 3 waters
        0:01:19      3s  paddy 3's gate is closing
        0:01:22      3s  pause: handing over to paddy 1
        0:01:25      1s  paddy 1 waters, allowed 4s as it's ahead
        0:01:26      3s  paddy 1's gate is closing
        0:01:29      1s  pause: handing over to paddy 2

        Paddy  Turns  Drew for  Of that, left open  Share  Owed  Longest dry
            1      3       25s                 12s     7s   -4s          39s
            2      2       14s                  0s     7s    0s          38s
            3      2       14s                  0s     7s    0s          48s

        Paused for: 37s
        Tokens replaced: 1
        Messages: 54 sent, 0 lost, 0 delayed, 0 repeated

        """,
    }
  })
}

test "a paddy whose token is replaced just as it arrives keeps its turn" with scenarios {
  with_tool(() => {
    result = run_command("--for 25m --make-up 10m --cut 3@9m+1m")
    expect result == CommandResult {
      stdout: """
           Time  Length  What happened
        0:00:00      2s  pause: handing over to paddy 1
        0:00:02     10m  paddy 1 waters
        0:09:00          * paddy 3 is cut off from the network
        0:10:00          * paddy 3 is reconnected
        0:10:02      2s  pause: handing over to paddy 2
        0:10:04      1s  pause: paddy 3 is collecting approvals for a new token
        0:10:05          * paddy 3 replaces the token: 5 approved, and paddy 2 confirmed its gate shut
        0:10:05      3s  pause: handing over to paddy 2
        0:10:08     10m  paddy 2 waters
        0:20:08      3s  pause: handing over to paddy 3
        0:20:11   4m49s  paddy 3 waters

        Paddy  Turns  Drew for  Of that, left open  Share   Owed  Longest dry
            1      1       10m                  0s    10m     0s       14m58s
            2      1       10m                  0s    10m     0s        10m8s
            3      1     4m49s                  0s    10m  5m11s       20m11s
            4      0        0s                  0s    10m     0s          25m
            5      0        0s                  0s    10m     0s          25m

        Paused for: 11s
        Tokens replaced: 1
        Messages: 2414 sent, 36 lost, 0 delayed, 0 repeated

        """,
    }
  })
}

test "a paddy that's cut off before it can open its gate keeps its turn" with scenarios {
  with_tool(() => {
    result = run_command("--for 35m --make-up 10m --shut-time 20s --cut 2@10m4s+10m")
    expect result == CommandResult {
      stdout: """
           Time  Length  What happened
        0:00:00      2s  pause: handing over to paddy 1
        0:00:02   9m40s  paddy 1 waters
        0:09:42     20s  paddy 1's gate is closing
        0:10:02      3s  pause: handing over to paddy 2
        0:10:04          * paddy 2 is cut off from the network
        0:10:05     32s  pause: paddy 2 has the token, but hasn't heard from a majority
        0:10:37      1s  pause: paddy 3 is collecting approvals for a new token
        0:10:38   9m30s  pause: paddy 3 has a majority, but paddy 2 hasn't confirmed that its gate is shut
        0:20:04          * paddy 2 is reconnected
        0:20:08          * paddy 3 replaces the token: 5 approved, and paddy 2 confirmed its gate shut
        0:20:08      3s  pause: handing over to paddy 2
        0:20:11   9m40s  paddy 2 waters
        0:29:51     20s  paddy 2's gate is closing
        0:30:11      3s  pause: handing over to paddy 3
        0:30:14   4m46s  paddy 3 waters

        Paddy  Turns  Drew for  Of that, left open  Share   Owed  Longest dry
            1      1       10m                  0s    10m     0s       24m58s
            2      1       10m                  0s    10m     0s       20m11s
            3      1     4m46s                  0s    10m  5m14s       30m14s
            4      0        0s                  0s    10m     0s          35m
            5      0        0s                  0s    10m     0s          35m

        Paused for: 10m14s
        Tokens replaced: 1
        Messages: 3677 sent, 598 lost, 0 delayed, 0 repeated

        """,
    }
  })
}

test "a paddy that crashes after taking the token waits for the next lap" with scenarios {
  with_tool(() => {
    result = run_command("--paddies 3 --for 25m --make-up 10m --crash 2@10m4s+5s")
    expect result == CommandResult {
      stdout: """
           Time  Length  What happened
        0:00:00      2s  pause: handing over to paddy 1
        0:00:02     10m  paddy 1 waters
        0:10:02      2s  pause: handing over to paddy 2
        0:10:04          * paddy 2 crashes
        0:10:04      5s  pause: the token went to paddy 2, whose controller is down
        0:10:09          * paddy 2 restarts
        0:10:09     27s  pause: paddy 2 lost the token when it crashed
        0:10:36      2s  pause: paddy 3 is collecting approvals for a new token
        0:10:38          * paddy 3 replaces the token: 3 approved, and paddy 2 confirmed its gate shut
        0:10:38      3s  pause: handing over to paddy 3
        0:10:41     10m  paddy 3 waters
        0:20:41      3s  pause: handing over to paddy 1
        0:20:44   4m16s  paddy 1 waters

        Paddy  Turns  Drew for  Of that, left open  Share   Owed  Longest dry
            1      2    14m16s                  0s    10m  5m44s       10m42s
            2      0        0s                  0s    10m    10m          25m
            3      1       10m                  0s    10m     0s       10m41s

        Paused for: 44s
        Tokens replaced: 1
        Messages: 1176 sent, 0 lost, 0 delayed, 0 repeated

        """,
    }
  })
}

test "a vote that can't reach a majority isn't reported as progress" with scenarios {
  with_tool(() => {
    result = run_command("--for 3h --cut 1@15m+2h --cut 4@15m+2h --cut 5@15m+2h")
    expect result == CommandResult {
      stdout: """
           Time    Length  What happened
        0:00:00        2s  pause: handing over to paddy 1
        0:00:02       10m  paddy 1 waters
        0:10:02        3s  pause: handing over to paddy 2
        0:10:05       10m  paddy 2 waters
        0:15:00            * paddy 1 is cut off from the network
        0:15:00            * paddy 4 is cut off from the network
        0:15:00            * paddy 5 is cut off from the network
        0:20:05  1h54m55s  pause: too few controllers can be reached to make a majority
        2:15:00            * paddy 1 is reconnected
        2:15:00            * paddy 4 is reconnected
        2:15:00            * paddy 5 is reconnected
        2:15:00        2s  pause: paddy 1 is collecting approvals for a new token
        2:15:02        1s  pause: paddy 4 is collecting approvals for a new token
        2:15:03            * paddy 4 replaces the token: 4 approved, and paddy 3 confirmed its gate shut
        2:15:03        2s  pause: handing over to paddy 3
        2:15:05        1s  pause: paddy 5 is collecting approvals for a new token
        2:15:06            * paddy 5 replaces the token: 5 approved, and paddy 3 confirmed its gate shut
        2:15:06        3s  pause: handing over to paddy 3
        2:15:09       10m  paddy 3 waters
        2:25:09        3s  pause: handing over to paddy 4
        2:25:12       10m  paddy 4 waters
        2:35:12        3s  pause: handing over to paddy 5
        2:35:15       10m  paddy 5 waters
        2:45:15        3s  pause: handing over to paddy 1
        2:45:18       10m  paddy 1 waters
        2:55:18        3s  pause: handing over to paddy 2
        2:55:21     4m39s  paddy 2 waters

        Paddy  Turns  Drew for  Of that, left open
            1      2       20m                  0s
            2      2    14m39s                  0s
            3      1       10m                  0s
            4      1       10m                  0s
            5      1       10m                  0s

        Paused for: 1h55m21s
        Tokens replaced: 2
        Messages: 30159 sent, 21524 lost, 0 delayed, 0 repeated

        """,
    }
  })
}

test "too few being up is told apart from too few being reachable" with scenarios {
  with_tool(() => {
    result = run_command("--paddies 4 --for 30m --cut 3@5m+20m --crash 4@5m+15m --crash 2@12m+3m")
    expect result == CommandResult {
      stdout: """
           Time  Length  What happened
        0:00:00      2s  pause: handing over to paddy 1
        0:00:02     10m  paddy 1 waters
        0:05:00          * paddy 3 is cut off from the network
        0:05:00          * paddy 4 crashes
        0:10:02   1m58s  pause: too few controllers can be reached to make a majority
        0:12:00          * paddy 2 crashes
        0:12:00      3m  pause: too few controllers are up to make a majority
        0:15:00          * paddy 2 restarts
        0:15:00      5m  pause: too few controllers can be reached to make a majority
        0:20:00          * paddy 4 restarts
        0:20:00      3s  pause: paddy 1 is collecting approvals for a new token
        0:20:03          * paddy 1 replaces the token: 3 approved, and paddy 2 confirmed its gate shut
        0:20:03      3s  pause: handing over to paddy 4
        0:20:06   9m54s  paddy 4 waters
        0:25:00          * paddy 3 is reconnected

        Paddy  Turns  Drew for  Of that, left open
            1      1       10m                  0s
            2      0        0s                  0s
            3      0        0s                  0s
            4      1     9m54s                  0s

        Paused for: 10m6s
        Tokens replaced: 1
        Messages: 2509 sent, 935 lost, 0 delayed, 0 repeated

        """,
    }
  })
}

test "a stoppage is blamed on the gate that a reachable proposer waits for" with scenarios {
  with_tool(() => {
    result =
      run_command("--for 6h --cut 3@8m+100s --cut 2@9m40s+10s --cut 3@9m50s+6h --crash 2@10m10s+5h")
    expect result == CommandResult {
      stdout: """
           Time    Length  What happened
        0:00:00        2s  pause: handing over to paddy 1
        0:00:02       10m  paddy 1 waters
        0:08:00            * paddy 3 is cut off from the network
        0:09:40            * paddy 2 is cut off from the network
        0:09:40            * paddy 3 is reconnected
        0:09:50            * paddy 2 is reconnected
        0:09:50            * paddy 3 is cut off from the network
        0:10:02       25s  pause: paddy 3 has a majority, but paddy 1 hasn't confirmed that its gate is shut
        0:10:10            * paddy 2 crashes
        0:10:27        2s  pause: paddy 4 is collecting approvals for a new token
        0:10:29  4h59m45s  pause: paddy 4 has a majority, but paddy 2 hasn't confirmed that its gate is shut
        5:10:10            * paddy 2 restarts
        5:10:14            * paddy 4 replaces the token: 4 approved, and paddy 2 confirmed its gate shut
        5:10:14        3s  pause: handing over to paddy 4
        5:10:17       10m  paddy 4 waters
        5:20:17        3s  pause: handing over to paddy 5
        5:20:20       10m  paddy 5 waters
        5:30:20        3s  pause: handing over to paddy 1
        5:30:23       10m  paddy 1 waters
        5:40:23        3s  pause: handing over to paddy 2
        5:40:26       10m  paddy 2 waters
        5:50:26        3s  pause: handing over to paddy 4
        5:50:29     9m31s  paddy 4 waters

        Paddy  Turns  Drew for  Of that, left open
            1      2       20m                  0s
            2      1       10m                  0s
            3      0        0s                  0s
            4      2    19m31s                  0s
            5      1       10m                  0s

        Paused for: 5h29s
        Tokens replaced: 1
        Messages: 43570 sent, 21085 lost, 0 delayed, 0 repeated

        """,
    }
  })
}

test "a proposer's crash isn't blamed while the token is still good" with scenarios {
  with_tool(() => {
    result =
      run_command("--paddies 5 --late 80 --crash-every 10m --max-downtime 10s --for 9m --seed 387")
    expect result == CommandResult {
      stdout: """
           Time  Length  What happened
        0:00:00      3s  pause: handing over to paddy 1
        0:00:03     21s  pause: paddy 1 has the token, but hasn't heard from a majority
        0:00:24   5m51s  paddy 1 waters
        0:03:55          * paddy 3 crashes
        0:04:05          * paddy 3 restarts
        0:05:26          * paddy 4 crashes
        0:05:31          * paddy 4 restarts
        0:06:15          * paddy 1 crashes
        0:06:15      5s  paddy 1 keeps drawing: its gate was left open, so the others wait
        0:06:20          * paddy 1 restarts
        0:06:20     29s  pause: paddy 1 lost the token when it crashed
        0:06:49     40s  pause: paddy 1 is collecting approvals for a new token
        0:07:29          * paddy 1 replaces the token: 3 approved, and paddy 1 confirmed its gate shut
        0:07:29      3s  pause: handing over to paddy 2
        0:07:32     19s  pause: the token was lost or delayed on its way to paddy 2
        0:07:51     26s  pause: paddy 2 has the token, but hasn't heard from a majority
        0:08:02          * paddy 1 crashes
        0:08:05          * paddy 4 crashes
        0:08:09          * paddy 4 restarts
        0:08:12          * paddy 1 restarts
        0:08:17     43s  paddy 2 waters

        Paddy  Turns  Drew for  Of that, left open
            1      1     5m56s                  5s
            2      1       43s                  0s
            3      0        0s                  0s
            4      0        0s                  0s
            5      0        0s                  0s

        Paused for: 2m21s
        Tokens replaced: 1
        Messages: 772 sent, 0 lost, 630 delayed, 0 repeated

        """,
    }
  })
}

test "a vote isn't blamed while the token is still good" with scenarios {
  with_tool(() => {
    result = run_command("--paddies 5 --late 30 --loss 30 --for 12m --seed 677")
    expect result == CommandResult {
      stdout: """
           Time  Length  What happened
        0:00:00      3s  pause: handing over to paddy 1
        0:00:03      9s  pause: paddy 1 has the token, but hasn't heard from a majority
        0:00:12     10m  paddy 1 waters
        0:10:12      3s  pause: handing over to paddy 2
        0:10:15     17s  pause: the token was lost or delayed on its way to paddy 2
        0:10:32     23s  pause: paddy 2 has the token, but hasn't heard from a majority
        0:10:55    1m5s  paddy 2 waters

        Paddy  Turns  Drew for  Of that, left open
            1      1       10m                  0s
            2      1      1m5s                  0s
            3      0        0s                  0s
            4      0        0s                  0s
            5      0        0s                  0s

        Paused for: 55s
        Tokens replaced: 0
        Messages: 1007 sent, 291 lost, 199 delayed, 0 repeated

        """,
    }
  })
}
