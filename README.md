# Paddy Irrigation Token Ring

Rice paddies along one canal take turns drawing water, and two must never draw at once. Each paddy has
a gate with its own controller. The controllers pass a token around a ring, and only the one that
holds it may open its gate. If the token seems lost, they vote to replace it.

This program lets you see how those rules stand up to faults. It runs the controllers on a simulated
network that loses, delays and repeats messages while they crash and restart. It reports who watered
when, and why any pauses happened.

## Running it

Build it with `stet build`, which writes tmp/main. In this half-hour run, paddy 2's controller crashes
after 15 minutes and stays down for ten. A crash leaves the gate as it was, so paddy 2 goes on drawing
until its controller has restarted and shut the gate.

    $ tmp/main --paddies 3 --for 30m --crash 2@15m+10m
       Time  Length  What happened
    0:00:00      2s  pause: handing over to paddy 1
    0:00:02     10m  paddy 1 waters
    0:10:02      3s  pause: handing over to paddy 2
    0:10:05   4m55s  paddy 2 waters
    0:15:00          * paddy 2 crashes
    0:15:00     10m  paddy 2 keeps drawing: its gate was left open, so the others wait
    0:25:00          * paddy 2 restarts
    0:25:00      5s  pause: paddy 3 has a majority, but paddy 2 hasn't confirmed that its gate is shut
    0:25:05          * paddy 3 replaces the token: 3 approved, and paddy 2 confirmed its gate shut
    0:25:05      3s  pause: handing over to paddy 3
    0:25:08   4m52s  paddy 3 waters

    Paddy  Turns  Drew for  Of that, left open
        1      1       10m                  0s
        2      1    14m55s                 10m
        3      1     4m52s                  0s

    Paused for: 13s
    Tokens replaced: 1
    Messages: 1302 sent, 0 lost, 0 delayed, 0 repeated

`--cut` is written like `--crash`. It takes a controller off the network, but leaves it running. This
run has random faults that end after five hours:

    tmp/main --for 6h --loss 30 --late 20 --repeat 10 --crash-every 1h --faults-until 5h --seed 7

There are no faults unless you ask for them, and the same options always give the same run. `--help`
lists all of the options. A bad one exits with 2, and the message names it.

## The words used here

- A **majority** is more than half of all the paddies, whether they're up or down. With two paddies,
  it takes both.
- A **witness** is a controller that has saved whose turn it is, and has told the token's holder so.
  The holder counts as one.
- A **lap** is one trip of the token around the ring. The run starts in lap 1, and the next lap begins
  when the turn goes to a paddy that's numbered no higher than the last. An unused turn that's given
  again stays in its lap.
- A paddy's **share** is the time that it's due to draw in each lap.
- A gate's **meter** counts every second that the gate has been open, even while its controller is
  down. Only that controller can read it.
- A gate is **seated** when it has finished closing. Until then it counts as open, and its paddy draws.

## Shares and lost water

A paddy's share is `--turn`, unless `--share PADDY=TIME` gives it its own. `--make-up TIME` makes up
lost water in turns that are up to TIME longer, and shortens the turns of a paddy that took too much.
What one turn can't settle is carried on to the next. Either option adds three columns to the table.
Here paddy 2 gets only two seconds of its first turn:

    $ tmp/main --paddies 3 --for 52m --share 3=5m --make-up 6m --crash 2@10m6s+1s
    ...
    0:25:47     16m  paddy 2 waters, allowed 16m as it's behind
    ...
    Paddy  Turns  Drew for  Of that, left open  Share   Owed  Longest dry
        1      3     25m7s                  0s    10m  4m53s        21m9s
        2      2     16m2s                  1s    10m  3m58s       15m40s
        3      2       10m                  0s     5m     0s        26m9s

## Slow gates

`--shut-time TIME` makes every gate take that long to close, as the last part of its turn. TIME has to
be less than half of every paddy's share. Each closing has its own line in the report, and its seconds
count as drawn. Here a crash stops the motor partway, and the closing starts over:

    $ tmp/main --paddies 3 --for 15m --shut-time 10s --crash 1@9m58s+8s
    ...
    0:00:02   9m50s  paddy 1 waters
    0:09:52      6s  paddy 1's gate is closing
    0:09:58          * paddy 1 crashes
    0:09:58      8s  paddy 1 keeps drawing: its gate was left open, so the others wait
    0:10:06          * paddy 1 restarts
    0:10:06     10s  paddy 1's gate is closing
    0:10:16     14s  pause: paddy 1 lost the token when it crashed
    ...

## The rules that a controller follows

1. **Announce, then open.** The token's holder announces its turn, and opens its gate once a majority
   has witnessed that turn. It goes on announcing until the gate is seated again.
2. **Shut, then pass.** The holder starts closing in time for its gate to be seated as the turn ends.
   In that second, it passes the token to the next paddy that witnessed the turn.
3. **Propose after silence.** After 30 seconds with no news, plus 3 for each place that it comes
   after the last holder, a controller proposes a new token. That counts as its own approval.
4. **Approve with a shut gate.** Whoever approves gives up the old token for good, and reports the
   latest turn that it knows of. A paddy whose gate is open answers only once it's seated.
5. **Replace only when it's confirmed.** The proposer needs a majority, and the approval of the
   latest reported turn's holder. That's the only gate that could be open or still open, since any
   later turn can no longer get a majority. It waits for that answer however long it takes. If that
   holder hasn't opened its gate or crashed since it took the token, it gets the new one, in the same
   lap. Otherwise the next paddy that approved does.
6. **Restart, then shut.** Across a crash, a controller remembers only the latest turn and the latest
   proposal that it agreed to. It restarts with no token. If its gate is open, it closes it, and
   sends and answers nothing until the gate is seated.
7. **Go by the lap and the meter.** The token carries its lap. As the gate opens, the holder works out
   its turn's length from that lap and its own gate's meter, so there's no debt to remember or send.

Unanswered messages are sent again every 5 seconds. These rules are in src/controller.stet, and a
turn's length is in src/ration.stet. NOTES.md has the finer points, such as how the columns `Owed` and
`Longest dry` are worked out.

## What's proved

The proofs don't say that anyone ever waters, or that a debt is ever paid. That's only tested.

### The controllers

These hold for any number of paddies, whatever is lost, delayed, repeated or misdelivered, whoever
crashes, and however fast each clock runs (src/ring.stet, src/ticks.stet, src/conduct.stet and
src/ration.stet).

- Two gates are never open at once.
- A gate is open only for the holder of the newest token, so a replaced token opens nothing.
- A token opens a gate at most once, and each turn has a newer token than the turns before it.
- A gate isn't shut until its motor has run for the whole `--shut-time`, and the token is passed only
  with a shut gate.
- A token is replaced only when a majority has approved that very proposal, and every gate is shut.
- Silence confirms nothing. The paddy that confirms really did approve or make the proposal, with its
  gate shut. Either it's the old token's holder, or the old token can no longer open a gate.
- A crash leaves the gate as it was, and the controller does nothing until it restarts, with its memory
  and no token. An open gate then starts its closing from the beginning, and a shut one stays shut.
- A paddy has at most one turn in a lap. A new lap begins whenever the token goes back to a
  lower-numbered paddy, or to the same one, unless it gives again a turn that was reported as unused.
- A turn's allowed length is fixed when the gate opens. Without `--make-up` it's the paddy's share.
- With `--make-up TIME`, it's what the paddy is owed: one share for each lap, this one included, less
  its meter's reading. But it's at least half a share, and at most a share plus TIME. So a turn is
  allowed more than a share only as far as the paddy is behind.

They assume that a gate opens at once, that its controller can tell when it's seated, that saved
memory survives a crash, and that a crash comes between a controller's steps. They also assume that
only messages which were sent can arrive, which is proved of the simulated network.

### The water drawn

These hold in the simulation, where every clock keeps real time (src/simulation.stet and
src/schedule.stet). The last two need `--shut-time` to be less than half of the paddy's share.

- A meter starts at zero, and counts just the seconds in which its gate is open, even while its
  controller is down.
- A turn that no crash interrupts draws exactly what it's allowed. It waters first, and closes for the
  last `--shut-time`. A crash in the very second that the gate would be seated does interrupt it, and
  leaves the gate open.
- The closing after a restart draws for exactly `--shut-time`, unless another crash interrupts it.

### The report

These are proved of the facts that the report is made from (src/truth.stet, src/simulation.stet,
src/timeline.stet and src/report.stet). Putting each under the right time, and into words, is only
tested.

- Every second of the run is accounted for once, with no gap and no overlap.
- Every second that a gate is open is counted once for its paddy, so `Drew for` is what its meter reads.
- A paddy is said to draw only if its gate is open, and a pause means that all gates are shut. A gate is
  said to be closing exactly when its motor is running. A turn's lap and allowed length are the ones
  that its controller goes by.
- A replacement is noted exactly when one happens, with the paddy that really proposed it and the one
  that really confirmed. Its count of approvals is a majority, and no more than really said yes.
- A pause is blamed on too few controllers being up exactly when no majority is. It's blamed on too few
  being reachable exactly when a majority is up, but those that are up and not cut off aren't one, and
  the canal has more than one paddy.
- A pause that's blamed on the token or its holder names the real holder. One that's blamed on a vote
  names a proposer that's up and hasn't been overtaken by a newer token. Of those, it names one that's
  cut off only if all are, and then goes by the most approvals and the lowest number. A proposer's crash
  is blamed only if no such proposer is left.
- Neither a vote nor a proposer's crash is blamed while the token can still be used: its holder is up,
  hasn't given it up or lost it, and a majority either hasn't approved a later proposal or has sent an
  answer that wasn't lost.
- A token is called lost or delayed only if no copy has reached its holder. It's called missed only if
  copies did, and all of them came while the controller was down.

These go by the simulation's record of who is cut off and whose answers weren't lost, which is only
tested. It isn't proved that the reason given for a pause is what held the water up.

## What's only tested

- Once faults clear, every paddy gets its turn again, in order. This is tried on rings of up to seven
  after random faults, after generated crashes and cuts, and after outages that last a day. That each
  gets a turn is also tried after hostile schedules with wild clocks, and on rings of 9 and 100.
- With only `--crash` and `--cut` for faults, a paddy that's never down or cut off isn't skipped, so
  long as at most half of the paddies have outages. If more do, it can be, but only after it has agreed
  to a later proposal than the others go by. That's rare, and `--make-up` repays the turn.
- A holder that confirms before it has opened its gate or crashed keeps its turn, whatever the faults.
- No pause is blamed on a vote or a proposer's crash while the holder is up and goes on to water with
  the token that it has.
- Thousands of scripted outages take about as long to simulate as none (test/outages.sh).
- With `--make-up`, once faults clear, every paddy is paid all that it's owed. This is tried on rings of
  up to seven after generated faults, where each lap has to pay all that it may, and on a ring of 100.
- Each paddy gets the share that was set for it, and the run starts in lap 1.
- Too long a `--shut-time` is refused. A closing isn't counted as a turn, or as left open, dry or
  paused.
- The report says when a turn is behind or ahead, and gets `Share`, `Owed` and `Longest dry` right. On
  generated faulty runs, these are compared with books that are kept by watching the gates.
- The timeouts and the choice of the next paddy are as above.
- What a pause's reason says about the past is true: a crash did lose the token or end the vote, the
  network did lose or delay a token that hasn't arrived, and a handover has taken no longer than usual.
  A holder that's said to lack witnesses does lack them. These are checked for every second of
  generated faulty runs.
- Each crash, restart, cut and reconnection is reported. Every line is printed in order, under the
  right second and in the right words, and the totals add up.
- Each option sets what it names. Messages are lost, delayed and repeated, and controllers crash, as
  often and for as long as asked. The message counts are what happened.

It isn't proved that the program never stops with an error. An index or a sum that isn't proved to be
in range is checked as it runs, and stops the run if it's out of range.

## Checking it

`stet prove` checks the proofs, and `stet test --scripts` runs the tests. A module's tests are beside
it in src/, and the helpers that they share are in src/helpers.tests. Those in src/runs/ compare whole
reports, by topic. The scripts in test/ try the built program on long runs.
