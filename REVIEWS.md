# Reviews

## 2027-01-06, of cab9434

Two bugs: one of speed, and a small one in the reason for a pause. Neither affects who gets water.

### What was tried
- All 16 given cases and the README's three sample reports. They match.
- 40,000 drawn runs of 1 to 30 paddies, mixing every option, with turns down to 1s and the slowest gates
  allowed. A separate script checked each printed report: no gap or overlap, the length of each turn and
  closing, the scripted outages, the table and the totals, and that after the faults every paddy waters
  in order and is paid as it should be. None failed.
- 8,388 more faulty runs, comparing each pause's reason with what happened next (bug 2).
- Odd, huge, repeated and malformed option values, and crashes in the seconds around a handover.
- Large runs: a year, 100,000 paddies, 1,000 paddies with every message lost, and a season of scripted
  outages (bug 1).

### Bugs

**1. A season with a few hundred scripted outages takes minutes.** Twenty paddies for 120 days, with
each cut off for five minutes every ten days:

    tmp/main --paddies 20 --for 120d \
      $(for i in $(seq 0 239); do echo --cut $((i%20+1))@$((i*12))h+5m; done)

It should take about 10 seconds. The same season does with no faults, or with about as many random
crashes (`--crash-every 12d`), and the cuts add under 1% to the messages. It took 123 seconds, and 124
on a second try. With `--crash` in place of `--cut` it took 53. With all 240 cuts set for after the
run's end (`@200d+5m`), it took 110 seconds to print the very same report as with none.

**2. A pause is blamed on a vote, or on a crash, while the token can still be used.**

    $ tmp/main --paddies 5 --late 80 --crash-every 10m --max-downtime 10s --for 9m --seed 387
    ...
    0:07:51      9s  pause: paddy 2 has the token, but hasn't heard from a majority
    0:08:00      2s  pause: paddy 1 is collecting approvals for a new token
    0:08:02          * paddy 1 crashes
    0:08:02     15s  pause: the controller that was replacing the token crashed
    ...
    0:08:17     43s  paddy 2 waters

The whole pause from 0:07:51 to 0:08:17 should read `paddy 2 has the token, but hasn't heard from a
majority`. NOTES.md puts "a token that can still be used" before a vote or a crash, and this one could
be: paddy 2 waters with it, and nothing is replaced in between. The report blames 15 seconds on a crash
that held nobody up. `--paddies 5 --late 30 --loss 30 --for 12m --seed 677` does the same with a vote
alone, from 0:10:43. It happened 193 times in those 8,388 runs of an hour.

### For the owner to decide
These follow NOTES.md, so they aren't counted as bugs, but each could hurt a user.

- **A controller that never opened its gate can stop the whole canal.** With `--crash 1@0s+1d --for 1d`,
  four of five controllers are up and nobody waters all day, though paddy 1 never sent a message.
  `--crash 2@10m4s+1d --for 1d` does the same after paddy 2 has only announced its turn. The others
  can't tell that the gate is shut. Should a person be able to confirm it?
- **Laps in which nobody waters still run up debts.** `--paddies 3 --for 6h --late 100 --max-delay 5m
  --make-up 10m` has 6 turns but reaches lap 32, and ends with 14 hours owed after a run of 6 hours.
  Once faults clear, all of that is made up in long turns, which the others have to wait through. Should
  a lap count if no gate opened in it?
- **A gate that has had its whole closing time can still be left open.** With `--paddies 3 --for 3h
  --shut-time 20s --crash 1@10m2s+2h`, the report shows all 20 seconds of closing, and then paddy 1
  draws for two more hours and closes again. Should that gate count as seated?
