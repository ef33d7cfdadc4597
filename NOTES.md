# Notes

## Open questions about the spec
- **Can a player watch their own game under a second name?** Today they can. The spec has no accounts, so a person is a connection. Refusing spectators at a player's address would shut out friends who share a network, and wouldn't stop anyone who has a phone.
- **Does "two from an end" allow taking a chain of just two?** Today it does.
- **Should a turn have a clock?** Today it has none, so the only way out of a stalled duel is to leave it, which forfeits.

## Rules that must always hold
1. A position is called winning exactly when some legal tear leaves the opponent a losing one.
2. Dolls never rejoin once separated, and a torn doll never comes back.
3. While I'm seated at a duel that hasn't ended, I'm never sent a spectators' verdict.
4. Only the drafter writes the treaty and only the chooser picks who starts. After that we take turns, and every tear is one that the treaty permits.
5. Whoever makes the last tear wins, and nobody is left waiting for a tear that can't be made.
6. My review blames me only for a win that I really gave away, and what it suggests would have kept it.
