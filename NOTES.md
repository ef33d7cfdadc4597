# Notes

## Rules that must always hold
1. A position is called winning exactly when some legal tear leaves the opponent a losing one.
2. Dolls never rejoin once separated, and a torn doll never comes back.
3. While I'm seated at a duel that hasn't ended, I'm never sent a spectators' verdict, and nothing else that I'm sent depends on one.
4. Only the drafter writes the treaty and only the chooser picks who starts. After that we take turns, and every tear is one that the treaty permits.
5. Whoever makes the last tear wins, and nobody is left waiting for a tear that can't be made.
6. My review blames me only for a win that I really gave away, and what it suggests would have kept it.
7. I lose on time only when my duel has waited a whole turn for me, and never by the clock of an earlier turn or duel.
8. My opponent can't keep me waiting much longer than a turn, whatever they send or leave unread.
9. I'm never dropped as idle while I play or watch a duel that has both players.

## Other rules
- A name is 1 to 20 letters, digits, `-` or `_`, and is held until its connection ends. Names and commands ignore case.
- A first line that isn't a name closes the connection, and so does a minute of silence before one, whatever `--idle` is. After that, a mistyped command or a line over 512 bytes is just refused.
- Even in a game, someone is dropped after a minute of silence partway through a line, or of not reading what they're sent. An idle person whose replies are backed up is dropped once they've read them, or by that minute.
- Any whole line ends an idle silence, even one that's blank or refused. Part of a line doesn't.
- A duel that's called off has ended, so its spectators' silence starts again. A host who is dropped as idle isn't told that the duel is off.
- Clocks are looked at ten times a second. A move counts until its turn has been called out of time, and is refused after that.
- A lost connection forfeits, and there's no resuming a game.
- A shutdown forfeits nothing, and once one has begun nobody runs out of time. Commands that have arrived are still carried out, and each person is sent what's waiting for them and then a goodbye.
- A duel starts with 1 to 9 chains of 1 to 20 dolls. A plain `host` deals three chains of 4 to 11.
- The treaty is drafted once both seats are taken, can't be changed, and has to permit at least one tear of the chains.
- A tear takes neighboring dolls from one chain. One from the middle has to leave a doll on each side. One from an end may take the whole chain, so "two from an end" takes a chain of two.
- `tear 4 5 6` means `tear 4-6`. `tear 4 6` is refused, since it could mean two dolls or three.
- `tears` and a verdict list tears from left to right. A review suggests the leftmost tear that would have won.
- A seated player can't watch any duel, and isn't told who is watching. Once they have an opponent, `duels` is refused too. There's no chat either, since that or a name could carry a verdict.
- A spectator who hosts, joins or watches something else stops watching. Sitting down drops any verdict that hadn't been sent yet.
- A duel has room for 1,000 spectators. `duels` lists 50, those with a free seat first, and counts the rest.
- When a game ends, its players and spectators get the review once and go back to the lobby. A forfeited game is reviewed too, if the starter had been chosen. A player who quits gets the review before the goodbye.
