# Notes

## Open questions
- **Must every gate confirm before a token is replaced?** SPEC.md asks for the gates that "could be
  open, or could still open". We narrow that to one gate, by having a majority witness each turn
  before it starts. So a dead controller stops the canal only if the latest turn was its own, or no
  majority is left. A turn that was announced counts, even if its gate never opened.
- **May a crashed paddy draw for longer than its turn?** We assume so. Nothing but its own
  controller can shut a gate, so it draws until that restarts, and everyone else waits.
- **Can a gate jam, or a message be garbled?** SPEC.md lists neither, so we assume not. A gate moves
  at once, and a controller saves, moves its gate and sends as one step that a crash can't split.
  A real controller would have to do those in that order, or it could pass the token with its gate open.
- **Is there a largest canal?** SPEC.md gives none, so we set none. A run has to fit in memory, at some
  300 bytes for each paddy and more for each line of the report. One that doesn't stops with exit code
  102, unless the system kills it first. A limit on `--paddies` would refuse it cleanly.

## Rules that must always hold
1. Two paddies never draw at once.
2. A gate opens only for the paddy that holds the token.
3. A token is replaced only when a majority approves, and every gate that could be open, or could
   still open under the old token, is confirmed shut. Silence confirms nothing.
4. A replaced token that turns up late opens nothing.
5. Once faults clear, every paddy gets its turn again.
6. The report accounts for every second: who was drawing, or why nobody was.
7. What the report says is true: each reason for a pause, and each replacement and who confirmed it.

## Other rules
- Time passes in whole seconds. A message takes one, so an ordinary handover pauses for three.
- Paddy 1 starts with the token.
- A majority is more than half of all the paddies, up or down. With two paddies, it takes both.
- A paddy that's skipped, or whose turn a fault cuts short, waits for the next lap.
- A replacement goes to the next paddy after the latest known turn that approved. The proposer gives
  the one that's next in line 15 seconds from the proposal to answer.
- A slow proposer may make a token after a later proposal has already won. That token replaces
  nothing and opens nothing, and isn't reported.
- A proposal counts as its proposer's own approval, so a proposer may be the gate that confirmed.
- A pause has one reason. Too few controllers being up comes first, then a token that can still be
  used, then a vote, and last the crash that lost the token or ended the vote.
- Of rival proposers, a pause names the one with the most approvals. One whose proposal is older than
  the newest token has been overtaken, and isn't named.
- `--faults-until` stops new random faults. Delays and crashes that have begun run their course, and
  `--crash` and `--cut` happen whenever they're set for.
- Outages of one paddy that overlap or touch count as one.
- A cut loses what's sent during it. A message that was already on its way still arrives.
- A message to a controller that's down is dropped, but isn't counted as lost by the network.
  If it was the token, the pause after the restart says that the paddy missed it, even if the network
  also lost other copies.
