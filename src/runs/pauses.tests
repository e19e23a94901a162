// Whole reports that show the reason that's given for each pause.
import server/scenarios { run_command }
import ../main { expect_report, with_tool }

test "too few being up is told apart from too few being reachable" with scenarios {
  expect_report(
    "--paddies 4 --for 30m --cut 3@5m+20m --crash 4@5m+15m --crash 2@12m+3m",
    """
         Time  Length  What happened
      0:00:00      2s  pause: handing over to paddy 1
      0:00:02     10m  paddy 1 waters
      0:05:00          * paddy 3 is cut off from the network
      0:05:00          * paddy 4 crashes
      0:10:02   1m58s  pause: too few controllers can be reached to make a majority
      0:12:00          * paddy 2 crashes
      0:12:00      3m  pause: too few controllers are up to make a majority
      0:15:00          * paddy 2 restarts
      0:15:00      5m  pause: too few controllers can be reached to make a majority
      0:20:00          * paddy 4 restarts
      0:20:00      3s  pause: paddy 1 is collecting approvals for a new token
      0:20:03          * paddy 1 replaces the token: 3 approved, and paddy 2 confirmed its gate shut
      0:20:03      3s  pause: handing over to paddy 4
      0:20:06   9m54s  paddy 4 waters
      0:25:00          * paddy 3 is reconnected

      Paddy  Turns  Drew for  Of that, left open
          1      1       10m                  0s
          2      0        0s                  0s
          3      0        0s                  0s
          4      1     9m54s                  0s

      Paused for: 10m6s
      Tokens replaced: 1
      Messages: 2509 sent, 935 lost, 0 delayed, 0 repeated

      """,
  )
}

test "a vote that can't reach a majority isn't reported as progress" with scenarios {
  expect_report(
    "--for 3h --cut 1@15m+2h --cut 4@15m+2h --cut 5@15m+2h",
    """
         Time    Length  What happened
      0:00:00        2s  pause: handing over to paddy 1
      0:00:02       10m  paddy 1 waters
      0:10:02        3s  pause: handing over to paddy 2
      0:10:05       10m  paddy 2 waters
      0:15:00            * paddy 1 is cut off from the network
      0:15:00            * paddy 4 is cut off from the network
      0:15:00            * paddy 5 is cut off from the network
      0:20:05  1h54m55s  pause: too few controllers can be reached to make a majority
      2:15:00            * paddy 1 is reconnected
      2:15:00            * paddy 4 is reconnected
      2:15:00            * paddy 5 is reconnected
      2:15:00        2s  pause: paddy 1 is collecting approvals for a new token
      2:15:02        1s  pause: paddy 4 is collecting approvals for a new token
      2:15:03            * paddy 4 replaces the token: 4 approved, and paddy 3 confirmed its gate shut
      2:15:03        2s  pause: handing over to paddy 3
      2:15:05        1s  pause: paddy 5 is collecting approvals for a new token
      2:15:06            * paddy 5 replaces the token: 5 approved, and paddy 3 confirmed its gate shut
      2:15:06        3s  pause: handing over to paddy 3
      2:15:09       10m  paddy 3 waters
      2:25:09        3s  pause: handing over to paddy 4
      2:25:12       10m  paddy 4 waters
      2:35:12        3s  pause: handing over to paddy 5
      2:35:15       10m  paddy 5 waters
      2:45:15        3s  pause: handing over to paddy 1
      2:45:18       10m  paddy 1 waters
      2:55:18        3s  pause: handing over to paddy 2
      2:55:21     4m39s  paddy 2 waters

      Paddy  Turns  Drew for  Of that, left open
          1      2       20m                  0s
          2      2    14m39s                  0s
          3      1       10m                  0s
          4      1       10m                  0s
          5      1       10m                  0s

      Paused for: 1h55m21s
      Tokens replaced: 2
      Messages: 30159 sent, 21524 lost, 0 delayed, 0 repeated

      """,
  )
}

test "a lone paddy that's cut off pauses only to hand over" with scenarios {
  expect_report(
    "--paddies 1 --turn 1m --for 3m --cut 1@30s+2m",
    """
         Time  Length  What happened
      0:00:00      1m  paddy 1 waters
      0:00:30          * paddy 1 is cut off from the network
      0:01:00      1s  pause: handing over to paddy 1
      0:01:01      1m  paddy 1 waters
      0:02:01      1s  pause: handing over to paddy 1
      0:02:02     58s  paddy 1 waters
      0:02:30          * paddy 1 is reconnected

      Paddy  Turns  Drew for  Of that, left open
          1      3     2m58s                  0s

      Paused for: 2s
      Tokens replaced: 0
      Messages: 0 sent, 0 lost, 0 delayed, 0 repeated

      """,
  )
}

test "a token that was missed is sent again, and isn't replaced" with scenarios {
  expect_report(
    "--paddies 3 --for 12m --crash 2@10m2s+3s",
    """
         Time  Length  What happened
      0:00:00      2s  pause: handing over to paddy 1
      0:00:02     10m  paddy 1 waters
      0:10:02          * paddy 2 crashes
      0:10:02      3s  pause: the token went to paddy 2, whose controller is down
      0:10:05          * paddy 2 restarts
      0:10:05      3s  pause: paddy 2 missed the token while its controller was down
      0:10:08      2s  pause: paddy 2 has the token, but hasn't heard from a majority
      0:10:10   1m50s  paddy 2 waters

      Paddy  Turns  Drew for  Of that, left open
          1      1       10m                  0s
          2      1     1m50s                  0s
          3      0        0s                  0s

      Paused for: 10s
      Tokens replaced: 0
      Messages: 570 sent, 0 lost, 0 delayed, 0 repeated

      """,
  )
}

// Each crash begins just as the token arrives. A lone paddy passes it to itself.
test "a token that came while its controller was down isn't blamed on the network" with scenarios {
  outage = each("--paddies 3 --crash 2@23s+2s", "--paddies 1 --crash 1@21s+3s")
  with_tool(() => {
    report = run_command("--turn 20s --for 40s {outage}").stdout
    expect report.ends_with("0 lost, 0 delayed, 0 repeated\n")
    expect not report.contains("lost or delayed")
    expect report.contains("missed the token while its controller was down")
  })
}

test "a vote isn't blamed while the token is still good" with scenarios {
  expect_report(
    "--paddies 5 --late 30 --loss 30 --for 12m --seed 677",
    """
         Time  Length  What happened
      0:00:00      3s  pause: handing over to paddy 1
      0:00:03      9s  pause: paddy 1 has the token, but hasn't heard from a majority
      0:00:12     10m  paddy 1 waters
      0:10:12      3s  pause: handing over to paddy 2
      0:10:15     17s  pause: the token was lost or delayed on its way to paddy 2
      0:10:32     23s  pause: paddy 2 has the token, but hasn't heard from a majority
      0:10:55    1m5s  paddy 2 waters

      Paddy  Turns  Drew for  Of that, left open
          1      1       10m                  0s
          2      1      1m5s                  0s
          3      0        0s                  0s
          4      0        0s                  0s
          5      0        0s                  0s

      Paused for: 55s
      Tokens replaced: 0
      Messages: 1007 sent, 291 lost, 199 delayed, 0 repeated

      """,
  )
}

test "a proposer's crash isn't blamed while the token is still good" with scenarios {
  expect_report(
    "--paddies 5 --late 80 --crash-every 10m --max-downtime 10s --for 9m --seed 387",
    """
         Time  Length  What happened
      0:00:00      3s  pause: handing over to paddy 1
      0:00:03     21s  pause: paddy 1 has the token, but hasn't heard from a majority
      0:00:24   5m51s  paddy 1 waters
      0:03:55          * paddy 3 crashes
      0:04:05          * paddy 3 restarts
      0:05:26          * paddy 4 crashes
      0:05:31          * paddy 4 restarts
      0:06:15          * paddy 1 crashes
      0:06:15      5s  paddy 1 keeps drawing: its gate was left open, so the others wait
      0:06:20          * paddy 1 restarts
      0:06:20     29s  pause: paddy 1 lost the token when it crashed
      0:06:49     40s  pause: paddy 1 is collecting approvals for a new token
      0:07:29          * paddy 1 replaces the token: 3 approved, and paddy 1 confirmed its gate shut
      0:07:29      3s  pause: handing over to paddy 2
      0:07:32     19s  pause: the token was lost or delayed on its way to paddy 2
      0:07:51     26s  pause: paddy 2 has the token, but hasn't heard from a majority
      0:08:02          * paddy 1 crashes
      0:08:05          * paddy 4 crashes
      0:08:09          * paddy 4 restarts
      0:08:12          * paddy 1 restarts
      0:08:17     43s  paddy 2 waters

      Paddy  Turns  Drew for  Of that, left open
          1      1     5m56s                  5s
          2      1       43s                  0s
          3      0        0s                  0s
          4      0        0s                  0s
          5      0        0s                  0s

      Paused for: 2m21s
      Tokens replaced: 1
      Messages: 772 sent, 0 lost, 630 delayed, 0 repeated

      """,
  )
}

test "a vote that a crash ends is blamed on that crash once the holder is up" with scenarios {
  expect_report(
    "--for 13m --crash 2@9m50s+45s --crash 1@10m34s+1s",
    """
         Time  Length  What happened
      0:00:00      2s  pause: handing over to paddy 1
      0:00:02     10m  paddy 1 waters
      0:09:50          * paddy 2 crashes
      0:10:02     30s  pause: the token went to paddy 2, whose controller is down
      0:10:32      2s  pause: paddy 1 is collecting approvals for a new token
      0:10:34          * paddy 1 crashes
      0:10:34      1s  pause: the token went to paddy 2, whose controller is down
      0:10:35          * paddy 1 restarts
      0:10:35          * paddy 2 restarts
      0:10:35     29s  pause: the controller that was replacing the token crashed
      0:11:04      2s  pause: paddy 1 is collecting approvals for a new token
      0:11:06          * paddy 1 replaces the token: 5 approved, and paddy 1 confirmed its gate shut
      0:11:06      3s  pause: handing over to paddy 2
      0:11:09   1m51s  paddy 2 waters

      Paddy  Turns  Drew for  Of that, left open
          1      1       10m                  0s
          2      1     1m51s                  0s
          3      0        0s                  0s
          4      0        0s                  0s
          5      0        0s                  0s

      Paused for: 1m9s
      Tokens replaced: 1
      Messages: 1160 sent, 0 lost, 0 delayed, 0 repeated

      """,
  )
}

test "a stoppage is blamed on the gate that a reachable proposer waits for" with scenarios {
  expect_report(
    "--for 6h --cut 3@8m+100s --cut 2@9m40s+10s --cut 3@9m50s+6h --crash 2@10m10s+5h",
    """
         Time    Length  What happened
      0:00:00        2s  pause: handing over to paddy 1
      0:00:02       10m  paddy 1 waters
      0:08:00            * paddy 3 is cut off from the network
      0:09:40            * paddy 2 is cut off from the network
      0:09:40            * paddy 3 is reconnected
      0:09:50            * paddy 2 is reconnected
      0:09:50            * paddy 3 is cut off from the network
      0:10:02       25s  pause: paddy 3 has a majority, but paddy 1 hasn't confirmed that its gate is shut
      0:10:10            * paddy 2 crashes
      0:10:27        2s  pause: paddy 4 is collecting approvals for a new token
      0:10:29  4h59m45s  pause: paddy 4 has a majority, but paddy 2 hasn't confirmed that its gate is shut
      5:10:10            * paddy 2 restarts
      5:10:14            * paddy 4 replaces the token: 4 approved, and paddy 2 confirmed its gate shut
      5:10:14        3s  pause: handing over to paddy 4
      5:10:17       10m  paddy 4 waters
      5:20:17        3s  pause: handing over to paddy 5
      5:20:20       10m  paddy 5 waters
      5:30:20        3s  pause: handing over to paddy 1
      5:30:23       10m  paddy 1 waters
      5:40:23        3s  pause: handing over to paddy 2
      5:40:26       10m  paddy 2 waters
      5:50:26        3s  pause: handing over to paddy 4
      5:50:29     9m31s  paddy 4 waters

      Paddy  Turns  Drew for  Of that, left open
          1      2       20m                  0s
          2      1       10m                  0s
          3      0        0s                  0s
          4      2    19m31s                  0s
          5      1       10m                  0s

      Paused for: 5h29s
      Tokens replaced: 1
      Messages: 43570 sent, 21085 lost, 0 delayed, 0 repeated

      """,
  )
}
