// Whole reports that show gates that take time to close, with --shut-time.
import server/scenarios
import ../main { expect_report }

test "each turn ends with its gate closing" with scenarios {
  expect_report(
    "--paddies 3 --for 31m --shut-time 20s",
    """
         Time  Length  What happened
      0:00:00      2s  pause: handing over to paddy 1
      0:00:02   9m40s  paddy 1 waters
      0:09:42     20s  paddy 1's gate is closing
      0:10:02      3s  pause: handing over to paddy 2
      0:10:05   9m40s  paddy 2 waters
      0:19:45     20s  paddy 2's gate is closing
      0:20:05      3s  pause: handing over to paddy 3
      0:20:08   9m40s  paddy 3 waters
      0:29:48     20s  paddy 3's gate is closing
      0:30:08      3s  pause: handing over to paddy 1
      0:30:11     49s  paddy 1 waters

      Paddy  Turns  Drew for  Of that, left open
          1      2    10m49s                  0s
          2      1       10m                  0s
          3      1       10m                  0s

      Paused for: 11s
      Tokens replaced: 0
      Messages: 1483 sent, 0 lost, 0 delayed, 0 repeated

      """,
  )
}

test "closing counts as drawn, even if the run ends partway" with scenarios {
  expect_report(
    "--paddies 2 --for 25m --share 2=5m --shut-time 45s",
    """
         Time  Length  What happened
      0:00:00      2s  pause: handing over to paddy 1
      0:00:02   9m15s  paddy 1 waters
      0:09:17     45s  paddy 1's gate is closing
      0:10:02      3s  pause: handing over to paddy 2
      0:10:05   4m15s  paddy 2 waters
      0:14:20     45s  paddy 2's gate is closing
      0:15:05      3s  pause: handing over to paddy 1
      0:15:08   9m15s  paddy 1 waters
      0:24:23     37s  paddy 1's gate is closing

      Paddy  Turns  Drew for  Of that, left open  Share  Owed  Longest dry
          1      2    19m52s                  0s    10m    8s         5m6s
          2      1        5m                  0s     5m    0s        10m5s

      Paused for: 8s
      Tokens replaced: 0
      Messages: 600 sent, 0 lost, 0 delayed, 0 repeated

      """,
  )
}

test "even the shortest turn waters before it closes" with scenarios {
  expect_report(
    "--paddies 3 --turn 7s --for 90s --make-up 5s --shut-time 3s --crash 1@4s+12s",
    """
         Time  Length  What happened
      0:00:00      2s  pause: handing over to paddy 1
      0:00:02      2s  paddy 1 waters
      0:00:04          * paddy 1 crashes
      0:00:04     12s  paddy 1 keeps drawing: its gate was left open, so the others wait
      0:00:16          * paddy 1 restarts
      0:00:16      3s  paddy 1's gate is closing
      0:00:19     14s  pause: paddy 1 lost the token when it crashed
      0:00:33      2s  pause: paddy 2 is collecting approvals for a new token
      0:00:35          * paddy 2 replaces the token: 3 approved, and paddy 1 confirmed its gate shut
      0:00:35      3s  pause: handing over to paddy 2
      0:00:38      4s  paddy 2 waters
      0:00:42      3s  paddy 2's gate is closing
      0:00:45      3s  pause: handing over to paddy 3
      0:00:48      4s  paddy 3 waters
      0:00:52      3s  paddy 3's gate is closing
      0:00:55      3s  pause: handing over to paddy 1
      0:00:58      1s  paddy 1 waters, allowed 4s as it's ahead
      0:00:59      3s  paddy 1's gate is closing
      0:01:02      3s  pause: handing over to paddy 2
      0:01:05      4s  paddy 2 waters
      0:01:09      3s  paddy 2's gate is closing
      0:01:12      3s  pause: handing over to paddy 3
      0:01:15      4s  paddy 3 waters
      0:01:19      3s  paddy 3's gate is closing
      0:01:22      3s  pause: handing over to paddy 1
      0:01:25      1s  paddy 1 waters, allowed 4s as it's ahead
      0:01:26      3s  paddy 1's gate is closing
      0:01:29      1s  pause: handing over to paddy 2

      Paddy  Turns  Drew for  Of that, left open  Share  Owed  Longest dry
          1      3       25s                 12s     7s   -4s          39s
          2      2       14s                  0s     7s    0s          38s
          3      2       14s                  0s     7s    0s          48s

      Paused for: 37s
      Tokens replaced: 1
      Messages: 54 sent, 0 lost, 0 delayed, 0 repeated

      """,
  )
}

test "a crash stops the motor, and the closing starts over" with scenarios {
  expect_report(
    "--paddies 3 --for 15m --shut-time 10s --crash 1@9m58s+8s",
    """
         Time  Length  What happened
      0:00:00      2s  pause: handing over to paddy 1
      0:00:02   9m50s  paddy 1 waters
      0:09:52      6s  paddy 1's gate is closing
      0:09:58          * paddy 1 crashes
      0:09:58      8s  paddy 1 keeps drawing: its gate was left open, so the others wait
      0:10:06          * paddy 1 restarts
      0:10:06     10s  paddy 1's gate is closing
      0:10:16     14s  pause: paddy 1 lost the token when it crashed
      0:10:30      2s  pause: paddy 2 is collecting approvals for a new token
      0:10:32          * paddy 2 replaces the token: 3 approved, and paddy 1 confirmed its gate shut
      0:10:32      3s  pause: handing over to paddy 2
      0:10:35   4m25s  paddy 2 waters

      Paddy  Turns  Drew for  Of that, left open
          1      1    10m14s                  8s
          2      1     4m25s                  0s
          3      0        0s                  0s

      Paused for: 21s
      Tokens replaced: 1
      Messages: 696 sent, 0 lost, 0 delayed, 0 repeated

      """,
  )
}

test "a crash in the very second that the gate would be shut leaves it open" with scenarios {
  expect_report(
    "--paddies 3 --for 15m --shut-time 10s --crash 1@10m2s+5s",
    """
         Time  Length  What happened
      0:00:00      2s  pause: handing over to paddy 1
      0:00:02   9m50s  paddy 1 waters
      0:09:52     10s  paddy 1's gate is closing
      0:10:02          * paddy 1 crashes
      0:10:02      5s  paddy 1 keeps drawing: its gate was left open, so the others wait
      0:10:07          * paddy 1 restarts
      0:10:07     10s  paddy 1's gate is closing
      0:10:17     13s  pause: paddy 1 lost the token when it crashed
      0:10:30      2s  pause: paddy 2 is collecting approvals for a new token
      0:10:32          * paddy 2 replaces the token: 3 approved, and paddy 1 confirmed its gate shut
      0:10:32      3s  pause: handing over to paddy 2
      0:10:35   4m25s  paddy 2 waters

      Paddy  Turns  Drew for  Of that, left open
          1      1    10m15s                  5s
          2      1     4m25s                  0s
          3      0        0s                  0s

      Paused for: 20s
      Tokens replaced: 1
      Messages: 696 sent, 0 lost, 0 delayed, 0 repeated

      """,
  )
}

test "a restart with a shut gate closes nothing" with scenarios {
  expect_report(
    "--paddies 3 --for 12m --shut-time 30s --crash 3@1m+2m",
    """
         Time  Length  What happened
      0:00:00      2s  pause: handing over to paddy 1
      0:00:02   9m30s  paddy 1 waters
      0:01:00          * paddy 3 crashes
      0:03:00          * paddy 3 restarts
      0:09:32     30s  paddy 1's gate is closing
      0:10:02      3s  pause: handing over to paddy 2
      0:10:05   1m55s  paddy 2 waters

      Paddy  Turns  Drew for  Of that, left open
          1      1       10m                  0s
          2      1     1m55s                  0s
          3      0        0s                  0s

      Paused for: 5s
      Tokens replaced: 0
      Messages: 549 sent, 0 lost, 0 delayed, 0 repeated

      """,
  )
}

test "the closing after a restart counts toward what's made up" with scenarios {
  expect_report(
    "--paddies 3 --for 52m --make-up 6m --shut-time 10s --crash 2@10m6s+5s",
    """
         Time  Length  What happened
      0:00:00      2s  pause: handing over to paddy 1
      0:00:02   9m50s  paddy 1 waters
      0:09:52     10s  paddy 1's gate is closing
      0:10:02      3s  pause: handing over to paddy 2
      0:10:05      1s  paddy 2 waters
      0:10:06          * paddy 2 crashes
      0:10:06      5s  paddy 2 keeps drawing: its gate was left open, so the others wait
      0:10:11          * paddy 2 restarts
      0:10:11     10s  paddy 2's gate is closing
      0:10:21     15s  pause: paddy 2 lost the token when it crashed
      0:10:36      2s  pause: paddy 3 is collecting approvals for a new token
      0:10:38          * paddy 3 replaces the token: 3 approved, and paddy 2 confirmed its gate shut
      0:10:38      3s  pause: handing over to paddy 3
      0:10:41   9m50s  paddy 3 waters
      0:20:31     10s  paddy 3's gate is closing
      0:20:41      3s  pause: handing over to paddy 1
      0:20:44   9m50s  paddy 1 waters
      0:30:34     10s  paddy 1's gate is closing
      0:30:44      3s  pause: handing over to paddy 2
      0:30:47  15m50s  paddy 2 waters, allowed 16m as it's behind
      0:46:37     10s  paddy 2's gate is closing
      0:46:47      3s  pause: handing over to paddy 3
      0:46:50   5m10s  paddy 3 waters

      Paddy  Turns  Drew for  Of that, left open  Share   Owed  Longest dry
          1      2       20m                  0s    10m     0s       21m16s
          2      2    16m16s                  5s    10m  3m44s       20m26s
          3      2    15m10s                  0s    10m  4m50s        26m9s

      Paused for: 34s
      Tokens replaced: 1
      Messages: 2468 sent, 0 lost, 0 delayed, 0 repeated

      """,
  )
}
