# Reviews

## 2027-01-09, of ee1cfb3

**No bug found.** All of this was tried on the built server:
- 6,445 random duels (107,149 tears, on up to nine chains of 20) against a separately written model. Every picture, verdict, `tears`, `moves` and review matched, and no player read a verdict. So did the computer's moves in 8,336 games at all levels, and going first was right after 1,018 of 2,027 of its drafts on dealt chains.
- Odd names, numbers and bytes, lines of 512, 513 and 200,000 bytes, a split CRLF, many commands at once, moves out of turn or repeated, and four people joining together.
- The 60-second, warning and turn limits at their real lengths, short `--turn` and `--idle`, a full server, restarts, and 70 shutdowns that raced a last tear.
- The longest game before 1,000 spectators who read nothing (64 MB, and no tear took over 30 ms), and 1,000 who kept asking for `look`, `tears` or `moves` (a tear took under 0.3 s).

**For the owner to decide.** Each of these was seen, and could hurt a player. README.md or NOTES.md already names all but the third.
1. **A player can read their own verdicts from a second connection.** While bob played, a connection named bob2 typed `watch bob` and read "bob should win, by tearing 3."
2. **A half-sent line loses the game after 60 seconds, with no warning.** bob sent `tear 3` with no newline, and was dropped with 120 of his 180 seconds left. His opponent read "bob leaves, so ann wins by forfeit." It also happens when it isn't his turn. That would catch someone who stops to think in a client that sends each key as it's typed.
3. **A flood can make a prompt player lose on time.** 14,000 connections from one machine each hosted a duel and then sent `duels` 100 times. A tear at another duel then took 12 to 23 seconds to be carried out and announced. That's well within the usual turn. But with `--turn 10`, bob sent a legal tear about 2 seconds into his turn, and got "bob runs out of time".
4. **A player's `moves` isn't what its ticket asks for.** ann read "Move 1: bob tore 1-2.", where a spectator's line went on ", but 3 would have won." This is the open question in NOTES.md. Keeping it from players agrees with SPEC.md.
5. **A reply's timing does hint at the verdict.** On nine chains of 20, with `draft end 1 middle 1` and 1,000 spectators, a tear and then `tears` took about 25 ms if the tear left the opponent a win, and 22 ms if not. The first was slower in all 30 pairs of tears.
6. **Blank lines can keep the server full.** With its file limit lowered so that it had 80 places, and `--idle 2`, 80 clients that sent a blank line each second kept a newcomer out until they stopped.
