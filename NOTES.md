# Notes

## Rules that must always hold
1. A position is called winning exactly when some legal tear leaves the opponent a losing one.
2. Dolls never rejoin once separated, and a torn doll never comes back.
3. While I'm seated at a duel that hasn't ended, I'm never sent a spectators' verdict, and nothing else that I'm sent depends on one. The one exception is the computer's own draft, choice and tears, which may depend on who should win its duel with me.
4. Only the drafter writes the treaty and only the chooser picks who starts. After that we take turns, and every tear is one that the treaty permits. The computer keeps these rules too.
5. Whoever makes the last tear wins, and nobody is left waiting for a tear that can't be made.
6. A review, or a list from `moves`, faults me only for a win that I really gave away, and what it suggests would have kept it.
7. The list that `moves` gives me has every move of my duel, once each and in the order of play, however late I came. Asking for it changes nothing in the game or on its clock.
8. I lose on time only when my duel has waited a whole turn for me, and never by the clock of an earlier turn or duel.
9. My opponent can't keep me waiting much longer than a turn, whatever they send or leave unread. The computer moves before my next line is carried out, so it never leaves me waiting or runs out of time.
10. The hard computer never gives away a win, so no review ever faults it.
11. I'm never dropped as idle while I play or watch a duel that has both players, even if one is the computer.
12. Part of a line never costs me my game or my place sooner than silence would, and gains me no time.
13. No command, and nobody's arrival, takes much longer because the server has many people or duels. So a flood of `duels` holds up my move about as little as a flood of `look` does.
14. If I read what I'm sent, nothing that other people send or leave unread gets me cut off. A server that has no room tells a newcomer so, and has room for whatever those already in may do.

## Other rules

### Connections
- A name is 1 to 20 letters, digits, `-` or `_`, and is held until its connection ends. Names and commands ignore case.
- A first line that isn't a name closes the connection, as soon as it ends or passes 512 bytes. After a name, a mistyped command or a line over 512 bytes is just refused.
- The minute for a name counts from each time that it's asked for, whatever `--idle` is.
- Someone's command is carried out only after all that was waiting for them has been sent.
- A blank or refused line ends a silence, and so does the calling off of a duel that someone is watching.
- An idle person whose replies are backed up is dropped once they've read them, or after a minute of not reading. An idle host isn't told that their duel is off.
- A shutdown forfeits nothing, and once one has begun nobody runs out of time. Commands that have arrived are still carried out, and each person is sent what's waiting for them and then a goodbye.

### Seats and spectators
- A seated player can't watch any duel, and isn't told who is watching. There's no chat, since that or a name could carry a verdict.
- A spectator who hosts, joins, plays the computer or watches something else stops watching.
- Sitting down drops any verdict, or spectator's list of moves, that hasn't been sent.
- A duel has room for 1,000 spectators. `duels` lists 50, those with a free seat first and then by their host's name, and counts the rest.

### Play
- A duel starts with 1 to 9 chains of 1 to 20 dolls. A `host` or `solo` with no sizes deals three chains of 4 to 11.
- The treaty is drafted once both seats are taken, can't be changed, and has to permit at least one tear of the chains.
- A tear takes neighboring dolls from one chain. One from the middle has to leave a doll on each side. One from an end may take the whole chain, so "two from an end" takes a chain of two.
- `tear 4 5 6` means `tear 4-6`. `tear 4 6` is refused, since it could mean two dolls or three, and so is `tear first` or `tear second` with any further word.
- Clocks are looked at ten times a second. A move counts until its turn has been called out of time, and is refused after that.
- `tears` and a verdict list tears from left to right. A review and a spectator's `moves` both suggest the leftmost tear that would have won.
- `moves` works wherever `tears` does, is otherwise refused in the same words, and answers only the one who asked.
- When a game ends, its players and spectators get the review once and go back to the lobby. A forfeited game is reviewed too, if the starter had been chosen. A player who quits gets the review before the goodbye.

### The computer
- A malformed `solo`, even one with only a bad size, is refused with an example of `solo`.
- At every level, the computer tosses a coin for whether going first should win, and drafts such a treaty at random. On chains where none would do that, such as `1` or `5 5`, it drafts any that permits a tear.
- It picks at random among the tears that its level prefers.
- It never resigns, hints or says how it stands. Its moves are announced, shown, listed, judged and reviewed as a person's are.
