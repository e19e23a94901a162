// Whole reports that show --share and --make-up.
import server/scenarios
import ../main { expect_report }

test "shares alone set each turn, and the table shows who's owed" with scenarios {
  expect_report(
    "--paddies 3 --for 45m --share 2=20m --share 3=5m --crash 3@32m+8m",
    """
         Time  Length  What happened
      0:00:00      2s  pause: handing over to paddy 1
      0:00:02     10m  paddy 1 waters
      0:10:02      3s  pause: handing over to paddy 2
      0:10:05     20m  paddy 2 waters
      0:30:05      3s  pause: handing over to paddy 3
      0:30:08   1m52s  paddy 3 waters
      0:32:00          * paddy 3 crashes
      0:32:00      8m  paddy 3 keeps drawing: its gate was left open, so the others wait
      0:40:00          * paddy 3 restarts
      0:40:00      3s  pause: paddy 1 has a majority, but paddy 3 hasn't confirmed that its gate is shut
      0:40:03          * paddy 1 replaces the token: 3 approved, and paddy 3 confirmed its gate shut
      0:40:03      3s  pause: handing over to paddy 1
      0:40:06   4m54s  paddy 1 waters

      Paddy  Turns  Drew for  Of that, left open  Share    Owed  Longest dry
          1      2    14m54s                  0s    10m    5m6s        30m4s
          2      1       20m                  0s    20m      0s       14m55s
          3      1     9m52s                  8m     5m  -4m52s        30m8s

      Paused for: 14s
      Tokens replaced: 1
      Messages: 2044 sent, 0 lost, 0 delayed, 0 repeated

      """,
  )
}

test "a turn that a crash cut short is made up over the next laps" with scenarios {
  expect_report(
    "--paddies 3 --for 90m --make-up 6m --crash 2@10m6s+1s",
    """
         Time  Length  What happened
      0:00:00      2s  pause: handing over to paddy 1
      0:00:02     10m  paddy 1 waters
      0:10:02      3s  pause: handing over to paddy 2
      0:10:05      1s  paddy 2 waters
      0:10:06          * paddy 2 crashes
      0:10:06      1s  paddy 2 keeps drawing: its gate was left open, so the others wait
      0:10:07          * paddy 2 restarts
      0:10:07     29s  pause: paddy 2 lost the token when it crashed
      0:10:36      1s  pause: paddy 2 is collecting approvals for a new token
      0:10:37      1s  pause: paddy 3 is collecting approvals for a new token
      0:10:38          * paddy 3 replaces the token: 3 approved, and paddy 2 confirmed its gate shut
      0:10:38      3s  pause: handing over to paddy 3
      0:10:41     10m  paddy 3 waters
      0:20:41      3s  pause: handing over to paddy 1
      0:20:44     10m  paddy 1 waters
      0:30:44      3s  pause: handing over to paddy 2
      0:30:47     16m  paddy 2 waters, allowed 16m as it's behind
      0:46:47      3s  pause: handing over to paddy 3
      0:46:50     10m  paddy 3 waters
      0:56:50      3s  pause: handing over to paddy 1
      0:56:53     10m  paddy 1 waters
      1:06:53      3s  pause: handing over to paddy 2
      1:06:56  13m58s  paddy 2 waters, allowed 13m58s as it's behind
      1:20:54      3s  pause: handing over to paddy 3
      1:20:57    9m3s  paddy 3 waters

      Paddy  Turns  Drew for  Of that, left open  Share  Owed  Longest dry
          1      3       30m                  0s    10m    0s        26m9s
          2      3       30m                  1s    10m    0s       20m40s
          3      3     29m3s                  0s    10m   57s        26m9s

      Paused for: 57s
      Tokens replaced: 1
      Messages: 4294 sent, 0 lost, 0 delayed, 0 repeated

      """,
  )
}

test "a make-up turn that's cut short says what it was allowed, and the rest carries on"
    with scenarios {
  expect_report(
    "--paddies 3 --for 80m --make-up 10m --crash 2@5m+8m --crash 2@50m+30s",
    """
         Time  Length  What happened
      0:00:00      2s  pause: handing over to paddy 1
      0:00:02     10m  paddy 1 waters
      0:05:00          * paddy 2 crashes
      0:10:02     30s  pause: the token went to paddy 2, whose controller is down
      0:10:32     15s  pause: paddy 1 is collecting approvals for a new token
      0:10:47          * paddy 1 replaces the token: 2 approved, and paddy 1 confirmed its gate shut
      0:10:47      3s  pause: handing over to paddy 3
      0:10:50     10m  paddy 3 waters
      0:13:00          * paddy 2 restarts
      0:20:50      3s  pause: handing over to paddy 1
      0:20:53     10m  paddy 1 waters
      0:30:53      3s  pause: handing over to paddy 2
      0:30:56   19m4s  paddy 2 waters, allowed 20m as it's behind
      0:50:00          * paddy 2 crashes
      0:50:00     30s  paddy 2 keeps drawing: its gate was left open, so the others wait
      0:50:30          * paddy 2 restarts
      0:50:30      1s  pause: paddy 3 is collecting approvals for a new token
      0:50:31          * paddy 3 replaces the token: 3 approved, and paddy 2 confirmed its gate shut
      0:50:31      3s  pause: handing over to paddy 3
      0:50:34     10m  paddy 3 waters
      1:00:34      3s  pause: handing over to paddy 1
      1:00:37     10m  paddy 1 waters
      1:10:37      3s  pause: handing over to paddy 2
      1:10:40   9m20s  paddy 2 waters, allowed 10m26s as it's behind

      Paddy  Turns  Drew for  Of that, left open  Share  Owed  Longest dry
          1      3       30m                  0s    10m    0s       29m44s
          2      2    28m54s                 30s    10m  1m6s       30m56s
          3      2       20m                  0s    10m    0s       29m44s

      Paused for: 1m6s
      Tokens replaced: 2
      Messages: 3702 sent, 0 lost, 0 delayed, 0 repeated

      """,
  )
}

test "a paddy whose gate was left open gets shorter turns, but at least half its share"
    with scenarios {
  expect_report(
    "--paddies 3 --for 85m --share 2=5m1s --make-up 5m --crash 2@15m+4m",
    """
         Time  Length  What happened
      0:00:00      2s  pause: handing over to paddy 1
      0:00:02     10m  paddy 1 waters
      0:10:02      3s  pause: handing over to paddy 2
      0:10:05   4m55s  paddy 2 waters
      0:15:00          * paddy 2 crashes
      0:15:00      4m  paddy 2 keeps drawing: its gate was left open, so the others wait
      0:19:00          * paddy 2 restarts
      0:19:00      5s  pause: paddy 3 has a majority, but paddy 2 hasn't confirmed that its gate is shut
      0:19:05          * paddy 3 replaces the token: 3 approved, and paddy 2 confirmed its gate shut
      0:19:05      3s  pause: handing over to paddy 3
      0:19:08     10m  paddy 3 waters
      0:29:08      3s  pause: handing over to paddy 1
      0:29:11     10m  paddy 1 waters
      0:39:11      3s  pause: handing over to paddy 2
      0:39:14   2m31s  paddy 2 waters, allowed 2m31s as it's ahead
      0:41:45      3s  pause: handing over to paddy 3
      0:41:48     10m  paddy 3 waters
      0:51:48      3s  pause: handing over to paddy 1
      0:51:51     10m  paddy 1 waters
      1:01:51      3s  pause: handing over to paddy 2
      1:01:54   3m37s  paddy 2 waters, allowed 3m37s as it's ahead
      1:05:31      3s  pause: handing over to paddy 3
      1:05:34     10m  paddy 3 waters
      1:15:34      3s  pause: handing over to paddy 1
      1:15:37   9m23s  paddy 1 waters

      Paddy  Turns  Drew for  Of that, left open  Share  Owed  Longest dry
          1      4    39m23s                  0s    10m   37s        19m9s
          2      3     15m3s                  4m   5m1s    0s       20m14s
          3      3       30m                  0s    10m    0s        19m8s

      Paused for: 34s
      Tokens replaced: 1
      Messages: 4009 sent, 0 lost, 0 delayed, 0 repeated

      """,
  )
}

test "a paddy that was cut off for whole laps is due a share for each" with scenarios {
  expect_report(
    "--paddies 3 --for 2h --share 3=15m --make-up 1h --cut 1@15m+50m",
    """
         Time  Length  What happened
      0:00:00      2s  pause: handing over to paddy 1
      0:00:02     10m  paddy 1 waters
      0:10:02      3s  pause: handing over to paddy 2
      0:10:05     10m  paddy 2 waters
      0:15:00          * paddy 1 is cut off from the network
      0:20:05      3s  pause: handing over to paddy 3
      0:20:08     15m  paddy 3 waters
      0:35:08      3s  pause: handing over to paddy 2
      0:35:11     10m  paddy 2 waters
      0:45:11      3s  pause: handing over to paddy 3
      0:45:14     15m  paddy 3 waters
      1:00:14      3s  pause: handing over to paddy 2
      1:00:17     10m  paddy 2 waters
      1:05:00          * paddy 1 is reconnected
      1:10:17      6s  pause: paddy 1 has a majority, but paddy 2 hasn't confirmed that its gate is shut
      1:10:23          * paddy 1 replaces the token: 3 approved, and paddy 2 confirmed its gate shut
      1:10:23      3s  pause: handing over to paddy 3
      1:10:26     15m  paddy 3 waters
      1:25:26      3s  pause: handing over to paddy 1
      1:25:29     30m  paddy 1 waters, allowed 30m as it's behind
      1:55:29      3s  pause: handing over to paddy 2
      1:55:32   4m28s  paddy 2 waters

      Paddy  Turns  Drew for  Of that, left open  Share   Owed  Longest dry
          1      2       40m                  0s    10m     0s     1h15m27s
          2      4    34m28s                  0s    10m  5m32s       45m15s
          3      3       45m                  0s    15m     0s       34m34s

      Paused for: 32s
      Tokens replaced: 1
      Messages: 6405 sent, 1786 lost, 0 delayed, 0 repeated

      """,
  )
}

test "a healthy paddy that's skipped while most have outages is repaid in the next lap"
    with scenarios {
  expect_report(
    "--turn 100s --for 14m --make-up 100s --cut 5@0s+86s --cut 5@87s+76s --cut 4@56s+34s --cut 3@27s+60s",
    """
         Time  Length  What happened
      0:00:00          * paddy 5 is cut off from the network
      0:00:00      2s  pause: handing over to paddy 1
      0:00:02   1m40s  paddy 1 waters
      0:00:27          * paddy 3 is cut off from the network
      0:00:56          * paddy 4 is cut off from the network
      0:01:26          * paddy 5 is reconnected
      0:01:27          * paddy 3 is reconnected
      0:01:27          * paddy 5 is cut off from the network
      0:01:30          * paddy 4 is reconnected
      0:01:42      6s  pause: paddy 4 is collecting approvals for a new token
      0:01:48          * paddy 4 replaces the token: 3 approved, and paddy 1 confirmed its gate shut
      0:01:48      3s  pause: handing over to paddy 3
      0:01:51   1m40s  paddy 3 waters
      0:02:43          * paddy 5 is reconnected
      0:03:31      5s  pause: paddy 2 has a majority, but paddy 3 hasn't confirmed that its gate is shut
      0:03:36          * paddy 2 replaces the token: 5 approved, and paddy 3 confirmed its gate shut
      0:03:36      3s  pause: handing over to paddy 4
      0:03:39   1m40s  paddy 4 waters
      0:05:19      3s  pause: handing over to paddy 5
      0:05:22   1m40s  paddy 5 waters
      0:07:02      3s  pause: handing over to paddy 1
      0:07:05   1m40s  paddy 1 waters
      0:08:45      3s  pause: handing over to paddy 2
      0:08:48   3m20s  paddy 2 waters, allowed 3m20s as it's behind
      0:12:08      3s  pause: handing over to paddy 3
      0:12:11   1m40s  paddy 3 waters
      0:13:51      3s  pause: handing over to paddy 4
      0:13:54      6s  paddy 4 waters

      Paddy  Turns  Drew for  Of that, left open  Share   Owed  Longest dry
          1      2     3m20s                  0s  1m40s     0s        5m23s
          2      1     3m20s                  0s  1m40s     0s        8m48s
          3      2     3m20s                  0s  1m40s     0s        8m40s
          4      2     1m46s                  0s  1m40s  1m34s        8m35s
          5      1     1m40s                  0s  1m40s     0s        6m58s

      Paused for: 34s
      Tokens replaced: 2
      Messages: 1460 sent, 188 lost, 0 delayed, 0 repeated

      """,
  )
}

test "each turn of a lone paddy is a lap" with scenarios {
  expect_report(
    "--paddies 1 --turn 1m --for 4m --make-up 20s --crash 1@10s+5s",
    """
         Time  Length  What happened
      0:00:00     10s  paddy 1 waters
      0:00:10          * paddy 1 crashes
      0:00:10      5s  paddy 1 keeps drawing: its gate was left open, so the others wait
      0:00:15          * paddy 1 restarts
      0:00:15     29s  pause: paddy 1 lost the token when it crashed
      0:00:44      1s  pause: paddy 1 is collecting approvals for a new token
      0:00:45          * paddy 1 replaces the token: 1 approved, and paddy 1 confirmed its gate shut
      0:00:45      1s  pause: handing over to paddy 1
      0:00:46   1m20s  paddy 1 waters, allowed 1m20s as it's behind
      0:02:06      1s  pause: handing over to paddy 1
      0:02:07   1m20s  paddy 1 waters, allowed 1m20s as it's behind
      0:03:27      1s  pause: handing over to paddy 1
      0:03:28     32s  paddy 1 waters, allowed 1m5s as it's behind

      Paddy  Turns  Drew for  Of that, left open  Share  Owed  Longest dry
          1      4     3m27s                  5s     1m   33s          31s

      Paused for: 33s
      Tokens replaced: 1
      Messages: 0 sent, 0 lost, 0 delayed, 0 repeated

      """,
  )
}
