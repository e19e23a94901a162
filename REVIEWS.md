# Reviews

Bugs 1 to 3 have since been fixed, and the owner has decided the questions below. NOTES.md has today's
rules.

## 2027-01-06, of cab9434

Two bugs: one of speed, and a small one in the reason for a pause. Neither affects who gets water.

### What was tried
- All 16 given cases and the README's three sample reports. They match.
- 40,000 drawn runs of 1 to 30 paddies, mixing every option, with turns down to 1s and the slowest gates
  allowed. A separate script checked each printed report: no gap or overlap, the length of each turn and
  closing, the scripted outages, the table and the totals, and that after the faults every paddy waters
  in order and is paid as it should be. None failed.
- 8,388 more faulty runs, comparing each pause's reason with what happened next (bug 2).
- Odd, huge, repeated and malformed option values, and crashes in the seconds around a handover.
- Large runs: a year, 100,000 paddies, 1,000 paddies with every message lost, and a season of scripted
  outages (bug 1).

### Bugs

**1. A season with a few hundred scripted outages takes minutes.** Twenty paddies for 120 days, with
each cut off for five minutes every ten days:

    tmp/main --paddies 20 --for 120d \
      $(for i in $(seq 0 239); do echo --cut $((i%20+1))@$((i*12))h+5m; done)

It should take about 10 seconds. The same season does with no faults, or with about as many random
crashes (`--crash-every 12d`), and the cuts add under 1% to the messages. It took 123 seconds, and 124
on a second try. With `--crash` in place of `--cut` it took 53. With all 240 cuts set for after the
run's end (`@200d+5m`), it took 110 seconds to print the very same report as with none.

**2. A pause is blamed on a vote, or on a crash, while the token can still be used.**

    $ tmp/main --paddies 5 --late 80 --crash-every 10m --max-downtime 10s --for 9m --seed 387
    ...
    0:07:51      9s  pause: paddy 2 has the token, but hasn't heard from a majority
    0:08:00      2s  pause: paddy 1 is collecting approvals for a new token
    0:08:02          * paddy 1 crashes
    0:08:02     15s  pause: the controller that was replacing the token crashed
    ...
    0:08:17     43s  paddy 2 waters

The whole pause from 0:07:51 to 0:08:17 should read `paddy 2 has the token, but hasn't heard from a
majority`. NOTES.md puts "a token that can still be used" before a vote or a crash, and this one could
be: paddy 2 waters with it, and nothing is replaced in between. The report blames 15 seconds on a crash
that held nobody up. `--paddies 5 --late 30 --loss 30 --for 12m --seed 677` does the same with a vote
alone, from 0:10:43. It happened 193 times in those 8,388 runs of an hour.

### For the owner to decide
These follow NOTES.md, so they aren't counted as bugs, but each could hurt a user.

- **A controller that never opened its gate can stop the whole canal.** With `--crash 1@0s+1d --for 1d`,
  four of five controllers are up and nobody waters all day, though paddy 1 never sent a message.
  `--crash 2@10m4s+1d --for 1d` does the same after paddy 2 has only announced its turn. The others
  can't tell that the gate is shut. Should a person be able to confirm it?
- **Laps in which nobody waters still run up debts.** `--paddies 3 --for 6h --late 100 --max-delay 5m
  --make-up 10m` has 6 turns but reaches lap 32, and ends with 14 hours owed after a run of 6 hours.
  Once faults clear, all of that is made up in long turns, which the others have to wait through. Should
  a lap count if no gate opened in it?
- **A gate that has had its whole closing time can still be left open.** With `--paddies 3 --for 3h
  --shut-time 20s --crash 1@10m2s+2h`, the report shows all 20 seconds of closing, and then paddy 1
  draws for two more hours and closes again. Should that gate count as seated?

## 2027-01-06, of c3ed2e0

A second look at the same code, where the review above didn't go. One more bug, in the reason for a
pause. It doesn't affect who gets water. The two bugs above are still open.

### What was tried
- Faults that never clear: 60,000 drawn runs of 3 to 7 paddies, with crashes and cuts that often outlast
  the run. Either every healthy paddy went on watering, or the canal stopped for want of a majority or
  of a gate's confirmation.
- A crash or a cut of one paddy, of five lengths, starting in every second of a lap: 48,240 runs.
- Rival proposers, and a proposer that's cut off after it has won a majority (bug 3).
- 4,000 sets of runs that have to agree: a shorter `--for`, outages split, repeated and shuffled,
  `--share` in place of `--turn`, `--faults-until` at the run's end, `--shut-time` with no crashes, and
  every message repeated. All agreed.
- The rates of loss, delay, repeats and crashes over 30 days. They're as asked.
- Large runs: a 73 MB report, 20,000 shares, outages of a month, and every message up to a day late. None
  took over 8 seconds or 500 MB. With standard output closed, it exits with 1 and says so.

### Bugs

**3. A stoppage of hours is blamed on the wrong gate.**

    $ tmp/main --for 6h --cut 3@8m+100s --cut 2@9m40s+10s --cut 3@9m50s+6h --crash 2@10m10s+5h
    ...
    0:10:02   5h12s  pause: paddy 3 has a majority, but paddy 1 hasn't confirmed that its gate is shut
    0:10:10          * paddy 2 crashes
    5:10:10          * paddy 2 restarts
    5:10:14          * paddy 4 replaces the token: 4 approved, and paddy 2 confirmed its gate shut

After its first minute, that pause should read `paddy 4 has a majority, but paddy 2 hasn't confirmed
that its gate is shut`. SPEC.md has a run report why its pauses happened, and the canal is waiting for
paddy 2: shorten its crash to `+1h`, and the pause lasts 1h12s. Paddy 1 is up and connected throughout,
and had confirmed its gate shut to paddy 4 within that minute: add `--cut 1@11m+6h`, and the same
replacement still has 4 approvals. So the report sends its reader to a gate with nothing wrong.

NOTES.md has a pause name the proposer with the most approvals, but that doesn't settle it, as paddies 3
and 4 have three each. It differs from bug 2 in that no token can be used here. It's rare: it was set up
by hand, and a search of 9,000 twelve-hour runs with random loss and crashes found no long case.

Two more were too small to count. With `--paddies 3 --for 15m --crash 2@603s+1s`, the pause after the
restart says `handing over` for one second before it says that the token was missed. And
`--share 1=1.0000001s` is taken as 1s, though `--shut-time` refuses that value.

### For the owner to decide
These follow NOTES.md, so they aren't counted as bugs, but each could hurt a user.

- **One paddy's bad link can cost a healthy paddy its whole turn.** With `--for 1h --cut 3@9m+1m`, paddy 3
  comes back just as the token reaches paddy 2, replaces it and waters. Paddy 2 had no fault and approved
  the replacement, yet waits a lap, and no line says that it was skipped. If that recurs in each lap, it
  gets no water all day while the others get about six hours each, even with `--make-up`:

      tmp/main --for 1d --make-up 10m \
        $(for i in $(seq 0 35); do echo --cut 3@$((540+2415*i))s+1m; done)

  Should a holder that confirms before it has opened its gate get the new token?
- **A pause never says that too few controllers can be reached.** With `--for 3h --cut 1@15m+2h
  --cut 4@15m+2h --cut 5@15m+2h`, nearly two hours read `paddy 1 is collecting approvals for a new token`,
  though paddy 1 is cut off and no majority can form. Crashes have such a reason. Should cuts?
