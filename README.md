# Paddy Irrigation Token Ring

Rice paddies along one canal take turns drawing water. Each has a sluice controller, and the
controllers pass a token around a ring. This program runs them on a simulated network that loses,
delays and repeats messages while they crash and restart. It reports who watered when, and why any
pauses happened.

## Running it

Build it with `stet build`, which writes tmp/main. Here paddy 2 crashes for ten minutes with its gate
open:

    $ tmp/main --paddies 3 --for 30m --crash 2@15m+10m
       Time  Length  What happened
    0:00:00      2s  pause: handing over to paddy 1
    0:00:02     10m  paddy 1 waters
    0:10:02      3s  pause: handing over to paddy 2
    0:10:05   4m55s  paddy 2 waters
    0:15:00          * paddy 2 crashes
    0:15:00     10m  paddy 2 keeps drawing: its gate was left open, so the others wait
    0:25:00          * paddy 2 restarts
    0:25:00      5s  pause: paddy 3 has a majority, but paddy 2 hasn't confirmed that its gate is shut
    0:25:05          * paddy 3 replaces the token: 3 approved, and paddy 2 confirmed its gate shut
    0:25:05      3s  pause: handing over to paddy 3
    0:25:08   4m52s  paddy 3 waters

    Paddy  Turns  Drew for  Of that, left open
        1      1       10m                  0s
        2      1    14m55s                 10m
        3      1     4m52s                  0s

    Paused for: 13s
    Tokens replaced: 1
    Messages: 1302 sent, 0 lost, 0 delayed, 0 repeated

`--cut` takes a controller off the network in the same way. For random faults that end after five
hours:

    tmp/main --for 6h --loss 30 --late 20 --repeat 10 --crash-every 1h --faults-until 5h --seed 7

There are no faults unless you ask for them, and the same options give the same run. `--help` lists
them all. A bad option exits with 2.

## The rules that a controller follows

1. **Announce, then open.** The token's holder announces its turn, and opens its gate once a majority
   has saved that turn and said so. It goes on announcing while it waters.
2. **Shut, then pass.** The token goes to the next paddy that answered during the turn.
3. **Propose after silence.** After 30 seconds with no news, plus 3 for each place that it comes
   after the last holder, a controller proposes a new token.
4. **Approve with a shut gate.** Whoever approves gives up the old token for good, and reports the
   latest turn that it knows of. A paddy that's watering answers only when its turn is over.
5. **Replace only when it's confirmed.** The proposer needs a majority, and the approval of the
   latest reported turn's holder. That's the only gate that could be open or still open, since any
   later turn can no longer get a majority. It waits for that answer however long it takes.
6. **Restart shut.** Across a crash, a controller remembers only the latest turn and the latest
   proposal that it agreed to. It restarts with no token, and shuts its gate.

Unanswered messages are sent again every 5 seconds. These rules are in src/controller.stet.

## What's proved

These hold for any number of paddies, whatever is lost, delayed, repeated or misdelivered, whoever
crashes, and however fast each clock runs. They're stated in src/ring.stet.

- Two gates are never open at once.
- A gate is open only for the holder of the newest token, so a replaced token opens nothing.
- A token opens a gate at most once, and each turn's token is later than all those before it.
- A replacement takes over only when a majority has approved that very proposal, and every gate is
  shut.
- Silence confirms nothing. The paddy whose confirmation the proposer waited for did approve that
  very proposal, or made it, and its gate was shut when it did. Either it's the old token's holder,
  or the old token can never get the witnesses to open a gate.
- A crash leaves the gate as it was. Until it restarts, that controller sends nothing and its gate
  doesn't move. It restarts with its memory, no token and a shut gate.

They assume that only messages which were sent can arrive, which is proved of the simulated network.
They also assume that a gate obeys at once, that saved memory survives a crash, and that a crash
comes between a controller's steps.

These are proved of the facts that the report is made from. They stop short of the printed words.

- A controller's tick yields a replacement event exactly when it replaces the token, so a slow
  proposer's token yields none. The event names the real proposer and the gate that confirmed, as
  above. Its count of approvals is a majority, and no more than really said yes. The replacement
  that's in force at the end of a second is among that second's events, if it's new
  (src/simulation.stet).
- The status that's worked out for a second is true of the ring (src/truth.stet). A paddy is said to
  draw only if its gate is open, and a pause means that all are shut. A pause is blamed on too few
  controllers exactly when no majority is up. Otherwise it names the newest token's real holder, or
  the best supported proposer that's up and hasn't been overtaken by a token, or says that the token
  was given up and no such proposer is left.
- A token is called lost or delayed only if no copy has reached its holder. It's called missed only
  if one has, and each that did found the controller down.
- The timeline covers every second of the run once, with no gap and no overlap (src/timeline.stet).

## What's only tested

- Once faults clear, every paddy gets its turn again, in order. This is tried on rings of up to seven
  after random faults, after drawn crashes and cuts, and after outages that last a day. That each gets
  a turn is also tried after hostile schedules with wild clocks, and on rings of 9 and 100. The proofs
  don't say that anyone ever waters.
- The timeouts and the choice of the next paddy are as above.
- The parts of a reason that depend on the past: that it was a crash that lost a token or ended a
  vote, that the network did lose or delay a token that hasn't arrived, and how long a handover has
  taken. So is that a holder who's said to lack witnesses does. These are checked for every second of
  drawn faulty runs.
- That each crash, restart, cut and reconnection is an event, that the timeline files each status and
  event under the right second, that each is printed in order, and the report's wording and totals.
- That each option sets what it names, that messages are lost, delayed and repeated and controllers
  crash as often and for as long as asked, and that the message counts are what happened.

Indexes and arithmetic that aren't proved in range are checked at run time.
