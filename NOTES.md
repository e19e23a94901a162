# Notes

## Rules that must always hold
1. Two paddies never draw at once.
2. A gate opens only for the paddy that holds the token.
3. A token is replaced only when a majority approves, and every gate that could be open, or could
   still open under the old token, is confirmed shut. Silence confirms nothing.
4. A replaced token that turns up late opens nothing.
5. Once faults clear, every paddy gets its turn again.
6. The report accounts for every second: who was drawing, or why nobody was.
7. What the report says is true: each reason for a pause, and each replacement and who confirmed it.
8. Water is never made up twice. Whatever crashes, and however messages are delayed or repeated, a
   paddy has at most one turn in a lap, and is allowed more than its share only as far as it's really
   behind.
9. With `--make-up`, once faults clear, every paddy is paid all that it's owed.
10. Every second that a gate is closing is counted once, as drawn by its paddy.
11. A turn that no crash interrupts draws exactly what it's allowed, closing included.
12. With only `--crash` and `--cut` for faults, a paddy that's never down or cut off is never skipped,
    with one exception. If more than half of the paddies have outages, it may agree to a proposal that
    a majority misses. It then answers no earlier proposal or token, so they may pass it over as if it
    were down. No message is added to prevent that, since it's rare and `--make-up` repays it.

## Other rules

### The canal
- Time passes in whole seconds. A message takes one, so an ordinary handover pauses for three.
- Paddy 1 takes the first token as the run starts.
- Gates don't jam.
- The number of paddies has no limit but memory. A run that doesn't fit stops with exit code 102,
  unless the system kills it first.

### Turns
- A paddy that's skipped, or whose turn a fault cuts short, waits for the next lap. It's due a share for
  every lap, even one that it missed altogether.
- A replacement goes by the latest known turn, even if that was only announced. That turn decides who
  has to confirm, who is next in line and whether a new lap begins.
- The proposer gives the paddy that's next in line 15 seconds from the proposal to answer. An unused
  turn is given again with no such wait, however often that recurs.
- A controller that restarts with its gate open counts its 30 seconds of silence from when the gate is
  seated.
- The half share that a turn is always allowed is rounded up to a second. So a paddy with a share of 1s
  that gets ahead stays ahead.

### Faults
- `--faults-until` stops new random faults. Delays and crashes that have begun run their course, and
  `--crash` and `--cut` happen whenever they're set for.
- Outages of one paddy that overlap or touch count as one.
- A cut loses what's sent during it. A message that was already on its way still arrives.
- A message to a controller that's down is dropped, but isn't counted as lost by the network.

### The report
- A pause has one reason. Too few controllers being up comes first, then too few that can be reached,
  then a token that can still be used, then a vote, and last the crash that lost the token or ended
  the vote.
- With no vote running and the holder up, a token that can't be used is blamed on a proposer's crash if
  its holder or at least half of the paddies have approved a later proposal. Otherwise it's blamed on
  its holder's crash.
- If the token came while its controller was down, the pause after the restart says that the paddy
  missed it, even if the network also lost other copies.
- A slow proposer may make a token after a later proposal has already won. That token replaces nothing,
  and isn't reported.
- A turn that's allowed more or less than its share says so, even if it's then cut short.
- `--share` and `--make-up` add their three columns even if every share equals `--turn`.
- `Owed` is what a paddy is due less what it drew, with a minus if it's ahead. If the last turn that
  opened a gate was in lap L, that paddy and those numbered below it are due L shares, and the rest
  L − 1. If no gate opened, nothing is due.
- `Longest dry` is the longest unbroken time that a gate was shut, counting the run's start and end.

### Options
- The TIME of `--share`, `--make-up` and `--shut-time` is whole seconds, and at least 1s.
- `--share` is refused for a paddy that isn't on the canal, and so are two shares for one paddy, even
  equal ones.
- If every paddy has its own `--share`, `--turn` doesn't limit `--shut-time`.
