// Whole reports that show who gets the token, and when it's replaced.
import server/scenarios
import ../main { expect_report }

test "a calm run reports each turn and handover" with scenarios {
  expect_report(
    "--paddies 2 --turn 1m --for 2m30s",
    """
         Time  Length  What happened
      0:00:00      2s  pause: handing over to paddy 1
      0:00:02      1m  paddy 1 waters
      0:01:02      3s  pause: handing over to paddy 2
      0:01:05      1m  paddy 2 waters
      0:02:05      3s  pause: handing over to paddy 1
      0:02:08     22s  paddy 1 waters

      Paddy  Turns  Drew for  Of that, left open
          1      2     1m22s                  0s
          2      1        1m                  0s

      Paused for: 8s
      Tokens replaced: 0
      Messages: 60 sent, 0 lost, 0 delayed, 0 repeated

      """,
  )
}

test "scripted crashes and cuts are reported with the pauses that they cause" with scenarios {
  expect_report(
    "--for 55m --crash 2@15m+10m --cut 3@30m+10m --crash 5@48m+15m",
    """
         Time  Length  What happened
      0:00:00      2s  pause: handing over to paddy 1
      0:00:02     10m  paddy 1 waters
      0:10:02      3s  pause: handing over to paddy 2
      0:10:05   4m55s  paddy 2 waters
      0:15:00          * paddy 2 crashes
      0:15:00     10m  paddy 2 keeps drawing: its gate was left open, so the others wait
      0:25:00          * paddy 2 restarts
      0:25:00      5s  pause: paddy 3 has a majority, but paddy 2 hasn't confirmed that its gate is shut
      0:25:05          * paddy 3 replaces the token: 5 approved, and paddy 2 confirmed its gate shut
      0:25:05      3s  pause: handing over to paddy 3
      0:25:08     10m  paddy 3 waters
      0:30:00          * paddy 3 is cut off from the network
      0:35:08   4m55s  pause: paddy 4 has a majority, but paddy 3 hasn't confirmed that its gate is shut
      0:40:00          * paddy 3 is reconnected
      0:40:03          * paddy 4 replaces the token: 5 approved, and paddy 3 confirmed its gate shut
      0:40:03      3s  pause: handing over to paddy 4
      0:40:06     10m  paddy 4 waters
      0:48:00          * paddy 5 crashes
      0:50:06     30s  pause: the token went to paddy 5, whose controller is down
      0:50:36     15s  pause: paddy 4 is collecting approvals for a new token
      0:50:51          * paddy 4 replaces the token: 4 approved, and paddy 4 confirmed its gate shut
      0:50:51      3s  pause: handing over to paddy 1
      0:50:54    4m6s  paddy 1 waters

      Paddy  Turns  Drew for  Of that, left open
          1      2     14m6s                  0s
          2      1    14m55s                 10m
          3      1       10m                  0s
          4      1       10m                  0s
          5      0        0s                  0s

      Paused for: 5m59s
      Tokens replaced: 3
      Messages: 5296 sent, 576 lost, 0 delayed, 0 repeated

      """,
  )
}

test "outages that overlap or touch are reported as one" with scenarios {
  expect_report(
    "--paddies 3 --for 25m --crash 2@12m+2m --crash 2@13m+3m --cut 3@1m+1m --cut 3@2m+1m",
    """
         Time  Length  What happened
      0:00:00      2s  pause: handing over to paddy 1
      0:00:02     10m  paddy 1 waters
      0:01:00          * paddy 3 is cut off from the network
      0:03:00          * paddy 3 is reconnected
      0:10:02      3s  pause: paddy 3 has a majority, but paddy 1 hasn't confirmed that its gate is shut
      0:10:05          * paddy 3 replaces the token: 3 approved, and paddy 1 confirmed its gate shut
      0:10:05      3s  pause: handing over to paddy 2
      0:10:08   1m52s  paddy 2 waters
      0:12:00          * paddy 2 crashes
      0:12:00      4m  paddy 2 keeps drawing: its gate was left open, so the others wait
      0:16:00          * paddy 2 restarts
      0:16:00      3s  pause: paddy 3 has a majority, but paddy 2 hasn't confirmed that its gate is shut
      0:16:03          * paddy 3 replaces the token: 3 approved, and paddy 2 confirmed its gate shut
      0:16:03      3s  pause: handing over to paddy 3
      0:16:06   8m54s  paddy 3 waters

      Paddy  Turns  Drew for  Of that, left open
          1      1       10m                  0s
          2      1     5m52s                  4m
          3      1     8m54s                  0s

      Paused for: 14s
      Tokens replaced: 2
      Messages: 1233 sent, 60 lost, 0 delayed, 0 repeated

      """,
  )
}

test "a paddy whose token is replaced just as it arrives keeps its turn" with scenarios {
  expect_report(
    "--for 25m --make-up 10m --cut 3@9m+1m",
    """
         Time  Length  What happened
      0:00:00      2s  pause: handing over to paddy 1
      0:00:02     10m  paddy 1 waters
      0:09:00          * paddy 3 is cut off from the network
      0:10:00          * paddy 3 is reconnected
      0:10:02      2s  pause: handing over to paddy 2
      0:10:04      1s  pause: paddy 3 is collecting approvals for a new token
      0:10:05          * paddy 3 replaces the token: 5 approved, and paddy 2 confirmed its gate shut
      0:10:05      3s  pause: handing over to paddy 2
      0:10:08     10m  paddy 2 waters
      0:20:08      3s  pause: handing over to paddy 3
      0:20:11   4m49s  paddy 3 waters

      Paddy  Turns  Drew for  Of that, left open  Share   Owed  Longest dry
          1      1       10m                  0s    10m     0s       14m58s
          2      1       10m                  0s    10m     0s        10m8s
          3      1     4m49s                  0s    10m  5m11s       20m11s
          4      0        0s                  0s    10m     0s          25m
          5      0        0s                  0s    10m     0s          25m

      Paused for: 11s
      Tokens replaced: 1
      Messages: 2414 sent, 36 lost, 0 delayed, 0 repeated

      """,
  )
}

test "a paddy that's cut off before it can open its gate keeps its turn" with scenarios {
  expect_report(
    "--for 35m --make-up 10m --shut-time 20s --cut 2@10m4s+10m",
    """
         Time  Length  What happened
      0:00:00      2s  pause: handing over to paddy 1
      0:00:02   9m40s  paddy 1 waters
      0:09:42     20s  paddy 1's gate is closing
      0:10:02      3s  pause: handing over to paddy 2
      0:10:04          * paddy 2 is cut off from the network
      0:10:05     32s  pause: paddy 2 has the token, but hasn't heard from a majority
      0:10:37      1s  pause: paddy 3 is collecting approvals for a new token
      0:10:38   9m30s  pause: paddy 3 has a majority, but paddy 2 hasn't confirmed that its gate is shut
      0:20:04          * paddy 2 is reconnected
      0:20:08          * paddy 3 replaces the token: 5 approved, and paddy 2 confirmed its gate shut
      0:20:08      3s  pause: handing over to paddy 2
      0:20:11   9m40s  paddy 2 waters
      0:29:51     20s  paddy 2's gate is closing
      0:30:11      3s  pause: handing over to paddy 3
      0:30:14   4m46s  paddy 3 waters

      Paddy  Turns  Drew for  Of that, left open  Share   Owed  Longest dry
          1      1       10m                  0s    10m     0s       24m58s
          2      1       10m                  0s    10m     0s       20m11s
          3      1     4m46s                  0s    10m  5m14s       30m14s
          4      0        0s                  0s    10m     0s          35m
          5      0        0s                  0s    10m     0s          35m

      Paused for: 10m14s
      Tokens replaced: 1
      Messages: 3677 sent, 598 lost, 0 delayed, 0 repeated

      """,
  )
}

test "a paddy that crashes after taking the token waits for the next lap" with scenarios {
  expect_report(
    "--paddies 3 --for 25m --make-up 10m --crash 2@10m4s+5s",
    """
         Time  Length  What happened
      0:00:00      2s  pause: handing over to paddy 1
      0:00:02     10m  paddy 1 waters
      0:10:02      2s  pause: handing over to paddy 2
      0:10:04          * paddy 2 crashes
      0:10:04      5s  pause: the token went to paddy 2, whose controller is down
      0:10:09          * paddy 2 restarts
      0:10:09     27s  pause: paddy 2 lost the token when it crashed
      0:10:36      2s  pause: paddy 3 is collecting approvals for a new token
      0:10:38          * paddy 3 replaces the token: 3 approved, and paddy 2 confirmed its gate shut
      0:10:38      3s  pause: handing over to paddy 3
      0:10:41     10m  paddy 3 waters
      0:20:41      3s  pause: handing over to paddy 1
      0:20:44   4m16s  paddy 1 waters

      Paddy  Turns  Drew for  Of that, left open  Share   Owed  Longest dry
          1      2    14m16s                  0s    10m  5m44s       10m42s
          2      0        0s                  0s    10m    10m          25m
          3      1       10m                  0s    10m     0s       10m41s

      Paused for: 44s
      Tokens replaced: 1
      Messages: 1176 sent, 0 lost, 0 delayed, 0 repeated

      """,
  )
}

test "the first paddy has to confirm, even if it was down from the start" with scenarios {
  expect_report(
    "--paddies 3 --for 15m --crash 1@0s+2m",
    """
         Time  Length  What happened
      0:00:00          * paddy 1 crashes
      0:00:00     32s  pause: the token went to paddy 1, whose controller is down
      0:00:32      2s  pause: paddy 2 is collecting approvals for a new token
      0:00:34   1m30s  pause: paddy 2 has a majority, but paddy 1 hasn't confirmed that its gate is shut
      0:02:00          * paddy 1 restarts
      0:02:04          * paddy 2 replaces the token: 3 approved, and paddy 1 confirmed its gate shut
      0:02:04      3s  pause: handing over to paddy 2
      0:02:07     10m  paddy 2 waters
      0:12:07      3s  pause: handing over to paddy 3
      0:12:10   2m50s  paddy 3 waters

      Paddy  Turns  Drew for  Of that, left open
          1      0        0s                  0s
          2      1       10m                  0s
          3      1     2m50s                  0s

      Paused for: 2m10s
      Tokens replaced: 1
      Messages: 675 sent, 0 lost, 0 delayed, 0 repeated

      """,
  )
}
