# Notes

## Open questions
**May controllers send a new kind of message, so that a healthy paddy is never skipped?** With only
`--crash` and `--cut` for faults, a paddy that's never down or cut off is meant never to be skipped.
It still can be if more than half of the paddies have outages. Here paddy 2 loses its first turn:

    --turn 100s --for 6m --cut 5@0s+86s --cut 5@87s+76s --cut 4@56s+34s --cut 3@27s+60s

Paddy 2 alone approves paddy 5's proposal, and from then on answers no earlier proposal or token. The
others missed that proposal and make a majority by themselves. To them, paddy 2 is as silent as one
that's down, so a replacement or an ordinary handover passes it over. To stop that, it would have to
answer "I'm here, but I refuse", and they'd have to wait for it. That changes other replacements, the
message counts and the runs that seeds give, which are all to stay as they are. So it isn't done.

## Rules that must always hold
1. Two paddies never draw at once.
2. A gate opens only for the paddy that holds the token.
3. A token is replaced only when a majority approves, and every gate that could be open, or could
   still open under the old token, is confirmed shut. Silence confirms nothing.
4. A replaced token that turns up late opens nothing.
5. Once faults clear, every paddy gets its turn again.
6. The report accounts for every second: who was drawing, or why nobody was.
7. What the report says is true: each reason for a pause, and each replacement and who confirmed it.
8. Water is never made up twice. Whatever crashes, and however messages are delayed or repeated, a
   paddy has at most one turn in a lap, and is allowed more than its share only as far as it's really
   behind.
9. With `--make-up`, once faults clear, every paddy is paid all that it's owed.
10. Every second that a gate is closing is counted once, as drawn by its paddy.
11. A turn that no crash interrupts draws exactly what it's allowed, closing included.
12. With only `--crash` and `--cut` for faults, a paddy that's never down or cut off is never skipped.
    The open question above has the one known exception.

## Other rules
- Time passes in whole seconds. A message takes one, so an ordinary handover pauses for three.
- Paddy 1 starts with the token.
- A majority is more than half of all the paddies, up or down. With two paddies, it takes both.
- Only the gate that could be open has to confirm a replacement, even if its turn was only announced.
- A paddy whose controller crashes with the gate open draws until it has restarted and closed that
  gate, and the others wait.
- Gates don't jam, messages aren't garbled, and a crash doesn't split a step.
- The number of paddies has no limit but memory. A run that doesn't fit stops with exit code 102,
  unless the system kills it first.
- A paddy that's skipped, or whose turn a fault cuts short, waits for the next lap.
- If the latest known turn's holder confirms without having opened its gate for that token, or crashed
  since it took it, the replacement goes to that holder at once, in the same lap. That holds however
  often it recurs. Paddy 1 takes the first token as the run starts.
- Any other replacement goes to the next paddy after the latest known turn that approved. The proposer
  gives the one that's next in line 15 seconds from the proposal to answer.
- A slow proposer may make a token after a later proposal has already won. That token replaces
  nothing and opens nothing, and isn't reported.
- A proposal counts as its proposer's own approval, so a proposer may be the gate that confirmed.
- A pause has one reason. Too few controllers being up comes first, then too few that can be reached,
  then a token that can still be used, then a vote, and last the crash that lost the token or ended
  the vote.
- Too few can be reached in just the seconds when a majority is up, but those that are up and not cut
  off aren't a majority. A canal of one paddy needs no link, and never has this reason.
- A token can still be used if its holder is up, hasn't given it up or lost it in a crash, and can
  still get its majority. That counts each paddy that hasn't approved a later proposal, and each whose
  answer to that token's announcement has reached the holder or is on its way. A lost answer doesn't.
- With no vote running and the holder up, a token that can't be used is blamed on a proposer's crash if
  its holder or at least half of the paddies have approved a later proposal. Otherwise it's blamed on
  its holder's crash.
- Of rival proposers, a pause names one that's cut off only if all are. After that the most approvals
  decide, and then the lowest number. One whose proposal is older than the newest token has been
  overtaken, and isn't named.
- `--faults-until` stops new random faults. Delays and crashes that have begun run their course, and
  `--crash` and `--cut` happen whenever they're set for.
- Outages of one paddy that overlap or touch count as one.
- A cut loses what's sent during it. A message that was already on its way still arrives.
- A message to a controller that's down is dropped, but isn't counted as lost by the network.
  If it was the token, the pause after the restart says that the paddy missed it, even if the network
  also lost other copies.
- A paddy's share is `--turn`, unless `--share` gives it its own. Without `--make-up`, a turn is always
  allowed its share.
- The run starts in lap 1. A token begins the next lap when its paddy is numbered no higher than the
  paddy whose turn it follows. For a replacement that's the latest known turn, even if it was only
  announced. An unused turn that's given again stays in its lap.
- In lap L a paddy is due L shares in all, even if it was skipped, down or cut off for whole laps.
- Each gate's meter counts every second that it's open, even while its controller is down. Only that
  controller can read it.
- With `--make-up TIME`, a turn is allowed what the paddy is due less all that it has drawn, but at
  most its share plus TIME, and at least half its share, rounded up to a second. That's fixed when the
  gate opens, and what's left over carries on. So a paddy with a share of 1s that gets ahead stays ahead.
- A turn that's allowed more or less than its share says so in the report, even if it's then cut short.
- With `--share` or `--make-up`, the table of paddies has three more columns, even if every share
  equals `--turn`.
- `Owed` is what a paddy is due less what it drew, with a minus if it's ahead. If the last turn that
  opened a gate was in lap L, that paddy and those numbered below it are due L shares, and the rest
  L − 1. If no gate opened, nothing is due.
- `Longest dry` is the longest unbroken time that a gate was shut, counting the run's start and end.
- The TIME of `--share` and `--make-up` is whole seconds, and at least 1s. Anything else, a paddy that
  isn't on the canal, or two shares for one paddy, even equal ones, exits with 2 and names the option.
- With `--shut-time TIME`, every gate takes TIME to close, and is open until it's seated. Opening is
  instant. TIME is whole seconds, at least 1s, and less than half of every paddy's share. Anything else
  exits with 2 and names the option. If every paddy has its own `--share`, `--turn` doesn't limit it.
- Closing is the last TIME of what a turn is allowed. The holder goes on announcing and confirms
  nothing, and passes the token in the second that the turn ends.
- A crash stops the motor and leaves the gate open. That includes a crash in the very second that the
  gate would be shut, since a crash comes first in its second.
- A controller that restarts with its gate open takes the whole of TIME to close it, even if it was
  partway. It sends and answers nothing until then, and its 30 seconds of silence count from then. A
  gate that's already shut needs no closing.
- Each closing has its own line in the report. Its seconds count on the meter, in `Drew for` and in
  `Owed`. They aren't a new turn, and don't count as left open, dry or paused.
