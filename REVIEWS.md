# Reviews

## 2027-01-09, of ee1cfb3

**No bug found.** All of this was tried on the built server:
- 6,445 random duels (107,149 tears, on up to nine chains of 20) against a separately written model. Every picture, verdict, `tears`, `moves` and review matched, and no player read a verdict. So did the computer's moves in 8,336 games at all levels, and going first was right after 1,018 of 2,027 of its drafts on dealt chains.
- Odd names, numbers and bytes, lines of 512, 513 and 200,000 bytes, a split CRLF, many commands at once, moves out of turn or repeated, and four people joining together.
- The 60-second, warning and turn limits at their real lengths, short `--turn` and `--idle`, a full server, restarts, and 70 shutdowns that raced a last tear.
- The longest game before 1,000 spectators who read nothing (64 MB, and no tear took over 30 ms), and 1,000 who kept asking for `look`, `tears` or `moves` (a tear took under 0.3 s).

**For the owner to decide.** Each of these was seen, and could hurt a player. README.md or NOTES.md already names all but the third.
1. **A player can read their own verdicts from a second connection.** While bob played, a connection named bob2 typed `watch bob` and read "bob should win, by tearing 3."
2. **A half-sent line loses the game after 60 seconds, with no warning.** bob sent `tear 3` with no newline, and was dropped with 120 of his 180 seconds left. His opponent read "bob leaves, so ann wins by forfeit." It also happens when it isn't his turn. That would catch someone who stops to think in a client that sends each key as it's typed.
3. **A flood can make a prompt player lose on time.** 14,000 connections from one machine each hosted a duel and then sent `duels` 100 times. A tear at another duel then took 12 to 23 seconds to be carried out and announced. That's well within the usual turn. But with `--turn 10`, bob sent a legal tear about 2 seconds into his turn, and got "bob runs out of time".
4. **A player's `moves` isn't what its ticket asks for.** ann read "Move 1: bob tore 1-2.", where a spectator's line went on ", but 3 would have won." This is the open question in NOTES.md. Keeping it from players agrees with SPEC.md.
5. **A reply's timing does hint at the verdict.** On nine chains of 20, with `draft end 1 middle 1` and 1,000 spectators, a tear and then `tears` took about 25 ms if the tear left the opponent a win, and 22 ms if not. The first was slower in all 30 pairs of tears.
6. **Blank lines can keep the server full.** With its file limit lowered so that it had 80 places, and `--idle 2`, 80 clients that sent a blank line each second kept a newcomer out until they stopped.

## 2027-01-09, of 637e549

**One bug, which needs a hostile crowd and a small memory limit.**

1. **Strangers can run the server out of memory while it still has free places, which cuts off players at other duels.**
   - Input: start the server with `STET_MEMORY=256M`, which stands for a small container and gives 1,024 places. A *long game* below is `host` with nine chains of 20, `join`, `draft end 1 middle 1`, `first`, and then tears of 2, 4, … 180 and 1, 3, … 179, with both players reading their replies.
     1. ann types `host 5 4`, bob `join ann`, ann `draft end 2 middle 1`, and bob `first`.
     2. 150 other pairs each begin a long game, as far as `first`.
     3. x and y play 440 long games, one after another. Before each draft, a new client with a 2 KB receive buffer types `watch x`, sends `help` 4,000 times, and reads no more. This took about 20 seconds. It has to be done well within the minute after which those clients are dropped.
     4. Each of the 150 pairs makes all but its last tear. Carry on past any that are cut off.
     5. bob types `tear 3`.
   - The right answer: both read "bob tears 3." They stalled nothing and were within their time, and only 744 places had been taken. NOTES.md gives no reason to drop them, and the server's way of saying that it has no room is "the server is full", to a newcomer.
   - What it did: both connections were reset with no message, and their game was lost. The log had panics, "the shared state can't grow, because the process is near its memory limit". That happened in 3 runs of 3, and in 3 of 3 with `512M` and twice the crowd. With no limit set, on 24 GB, the same crowd took 245 MB and did no harm. Once the crowd had gone, the server worked again and every name was free.
   - Two smaller forms: at `256M`, step 3 alone, continued to about 460 games, got a newcomer reset and not told that the server was full. At `64M`, 240 spectators stalled in the same way through one long game and then all began to read, and 127 were reset.

**Also tried on the built server, with nothing wrong:**
- With `64M` and `256M`, nearly every place playing a long game at once, in pairs or against the computer, and reading its replies. All finished, though the games against the computer took 190 of the 256 MB.
- 1,520 games of 180 tears on the same 22 connections, half of them under a treaty of all 60 terms. Memory stayed at 7 MB, and no tear took over 5 ms. Nor did any move of the computer's, on nine long chains under four treaties.
- 14,000 duels running out of time at once, 14,000 hosts going idle at once, and Ctrl-C with 14,000 playing. Everyone was told.
- 1,800 winning tears that were followed at once by a close or a reset. None became a forfeit.
- A script piped in with its sending side closed, 20,000 lines after `quit`, a shutdown during half-typed lines, and names such as `GET` and `POST`.
- A move typed over two minutes, a split or overlong line next to a 70-second silence, and 12,000 replies read slowly for over two minutes.
- The ticket's case 7, and that deals and the computer's treaties vary across restarts.

**For the owner to decide,** besides the last review's six:
1. **The choice's prompt suggests an answer that's refused.** To "Will you tear first or second?", bob typed `tear first`, and got "Sorry: name dolls that are side by side, as in: tear 4, or tear 4-6". That doesn't tell him to type just `first`, and his clock is running.
2. **A player whose link dies silently can't get their name back.** While bob's old connection was open and silent, his new one got "that name is taken". By README.md's limits, that lasts until his turn runs out and then for 30 minutes more.
