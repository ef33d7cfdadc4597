# Paper Doll Treaty

A duel over TCP. Chains of paper dolls lie between two players. The host drafts a treaty that says how they may be torn, the guest chooses who starts, and whoever makes the last tear wins. Spectators get a live verdict on who should win, from Sprague-Grundy values. At the end, everyone gets a review of the turning points. Someone with no opponent can play the computer.

    _o___o___o___o___o_     _o___o___o___o_
    /_\ /_\ /_\ /_\ /_\     /_\ /_\ /_\ /_\
     1   2   3   4   5       6   7   8   9

## Running it

    stet build
    tmp/main --listen 127.0.0.1:9000

Connect with any line-by-line client, such as `nc 127.0.0.1 9000`, and type a name. Nothing is saved or encrypted, and there are no accounts.

| Command | What it does |
|-|-|
| `duels` | Lists the duels, unless you're in a game |
| `host`, `host 5 7 9` | Starts a duel, on random chains or on chains of these sizes. You'll draft |
| `solo`, `solo draft hard 5 7 9` | Starts a duel against the computer (see below) |
| `join ann` | Sits down against ann. You'll choose who starts |
| `watch ann` | Watches ann's duel, with verdicts |
| `draft end 2 middle 1 3` | Permits tearing 2 dolls from an end, or 1 or 3 from the middle. `whole 4` permits taking a chain of exactly 4 |
| `first`, `second` | Chooses when you tear. `tear first` and `tear second` mean the same |
| `tear 4`, `tear 4-6` | Tears out these dolls |
| `tears`, `look` | Lists the legal tears, or shows the duel again |
| `moves` | Lists the draft, the choice and the tears so far (see below) |
| `leave`, `quit` | Goes back to the lobby, or disconnects. Either forfeits your game |
| `help` | Lists the commands |

Here's a short game for three clients, named ann, bob and cat:

| Who | Types | cat's verdict |
|-|-|-|
| ann | `host 5 4` | |
| bob | `join ann` | |
| cat | `watch ann` | |
| ann | `draft end 2 middle 1` | bob should win, by going first. |
| bob | `first` | bob should win, by tearing 3. |
| bob | `tear 1-2` | ann should win, by tearing 3-4 or 4 or 4-5 or 6-7 or 7 or 8 or 8-9. |

If ann then tears 7, cat's `moves` gets this, however late she came:

    Moves so far:
      The draft: ann permitted 2 from an end; 1 from the middle.
      The choice: bob went first.
      Move 1: bob tore 1-2, but 3 would have won.
      Move 2: ann tore 7.

A player's list has the same moves, but never says what would have won, since that's as good as a verdict. Players find out in the review.

## Playing the computer

`solo [draft] [LEVEL] [SIZES]` starts a duel at once. The computer drafts and you choose who starts, or with `draft` it's the other way around. The sizes are as for `host`. The duel goes by your name, and can be watched like any other.

| Level | Its choice | Its tear |
|-|-|-|
| `easy` | At random | One that ends the game, or else any |
| `normal`, the default | As easy while more than 10 dolls are left, and then as hard | The same |
| `hard` | The one that wins | One that wins, or else any |

Its treaties have two to four terms, from `end` and `middle` with sizes 1 to 4. On dealt chains, going first is right in about half of the games. It moves at once, and takes up no place on the server. Nobody else can be called `computer`.

## Time limits

The draft, the choice and each tear are a turn each. A turn has 180 seconds. Only an accepted move starts the next one, and unused time isn't carried over. If turns are longer than 30 seconds, the player is warned when 30 are left. A player who runs out of time forfeits, and stays connected. A host has no clock until someone joins.

Someone who isn't playing or watching a duel with both seats taken is disconnected after 30 minutes of silence, which frees their name and place. That counts from their last line, or from the end of the duel that they were at if that's later. A waiting host is dropped too, which calls off their duel.

Part of a line is just silence. It's kept until the line is ended, and notices still arrive meanwhile. A newcomer has a minute to give their name.

`--turn SECONDS` and `--idle SECONDS` set other lengths, from 1 to 86400.

## Places

Each connection takes a place, from its welcome on. When none is free, a newcomer reads "Sorry: the server is full. Goodbye.", and nobody is thrown out for them.

There's one place for each 2 MB of memory. A place is allowed 1 MB, which is room for a whole game and all that's said of it, and the other half of the memory is kept spare. The memory is `STET_MEMORY` if that's set, and otherwise the container's or the machine's.

| `STET_MEMORY` | Places |
|-|-|
| `64M` | 32 |
| `256M` | 128 |
| `2G` | 1,024 |

There are never more places than three quarters of the limit on open files. A full server keeps a few more, about one in 64, for addresses that have none. What the system buffers for sockets isn't counted, so in a container, set `STET_MEMORY` to two thirds of its limit or less.

## Limits

- A person is a connection, so a player can watch their own game from a second one.
- Replies aren't delayed to hide how long they take. A winning verdict takes longer to send, so before a large crowd a reply's timing can hint at it.
- A flood still holds up everyone's moves. With 12,000 clients, a tear waited about a second behind `duels`, and up to 6 behind commands that work on the largest games. So keep `--turn` well above that on a large server.
- Someone whose link dies silently holds their name until the time limits free it. For a player, that's until their turn has run out and then for 30 minutes more. They can come back at once under another name.
- Someone who sends a line within every 30 minutes keeps their place for as long as they like, so clients that do so can still fill the server. One Internet address may hold half of the places, and one on a private network all of them.

## What's proved

The server first decides what to tell someone, as a *notice*, and then puts that into words. The proofs stop at the notice, and start from a command that has already been read. They trust the library that holds the shared state.

They don't cover when the server closes a connection, which is only tested. A closed connection counts as leaving, and so forfeits a game. Even in a game, the server closes one that goes a minute without reading what it's sent.

**Who should win**
- A position is called winning exactly when some legal tear leaves the opponent a losing one. That holds for every treaty and position.
- `end`, `middle` and `whole` permit just the tears that the drafter is told they do.
- A spectator's verdict is of the game that they're watching, as it stood when the verdict was given. Its winning tears are exactly those that leave the opponent a losing position, and it has every chain's value, in order.
- A review faults exactly the choice and the tears that gave away a win, and what it suggests would have kept the win. It judges the moves that were really played.

**The moves so far**
- `moves` is accepted exactly when its sender is at a duel whose treaty has been drafted. They get one notice, which has that duel's treaty, its choice, and each tear and who made it, once and in the order of play.
- A spectator's list faults exactly the choice and the tears that gave away a win, and what it suggests would have kept the win. A player's faults nothing. That each suggestion is printed on its own move's line, and is the leftmost, is only tested.
- The command changes no game or clock, moves nobody, and tells nobody else anything.

**Dolls**
- A duel starts with the chains that were dealt, and a tear parts only the dolls on its two sides.
- Dolls never rejoin or come back, whatever command anyone gives and whoever connects or leaves. Nor is a treaty, a choice or a move ever undone.

**Verdicts stay with spectators**
- No verdict or spectator's list of moves, of any duel, is ever among a seated player's waiting notices, and nobody is given a review of a game that isn't over.
- Until a game is over, its chain values are used only for its spectators' notices, and for the computer's own moves if it's playing. No command can read those notices, so nothing else that a player is told can depend on the values, except through the computer's moves.
- The board and treaty that a player is shown are the game's own, and `tears` gives exactly the legal tears, from left to right.
- A player who has an opponent is told no name but the two players', so nobody can pass them a verdict as a name.
- There's no verdict until both seats are taken, and a seat never changes hands.
- This says nothing of how long a reply takes, or of a player who watches from a second connection (see Limits).

**Taking turns**
- A connection hosts, plays the computer, joins, watches, plays, leaves and collects notices only under the name that it was granted, and nobody else is granted that name while it's held.
- A connection picks up all the notices that are waiting for its own name, and nobody else's. It does so once more after `quit`. Its command is carried out only if, at the last look, none was left.
- A draft, a choice or a tear is accepted exactly when its sender has the seat whose turn it is, and the rules allow it. The seat that was chosen tears first, and then they alternate.
- Only a player's own move or departure, the computer's answer to a move, or the clock, changes or ends their game.
- Unless someone forfeits, a game goes on for just as long as a tear can be made, and the last tear wins it. The duel closes after that tear, or when a player leaves or runs out of time.

**The computer**
- The hard computer never gives away a win, by its choice or by a tear, and no review that's sent faults it.
- At every level, it moves only on its own turn, the rules allow each of its moves, and it never tears for its opponent.
- No command leaves a duel waiting for it, so it can't run out of time. That it always finds a move, and doesn't fail or hang, is only tested.
- Its moves are made and told by the same code as a person's, and its turn sends no other notice.
- `solo` starts a duel for anyone who isn't seated. It's proved that a seated player can't start one, and that the computer gets the seat and the level that were asked for. That everyone else's `solo` does start one is only tested.
- No person can have its name.

**Time limits**

These trust the times that they're given. A move's time is when the server carries it out, which on a flooded server can be many seconds after it was sent.
- A duel has a clock exactly when both seats are taken. The join or `solo`, and each accepted move, start a whole turn, and no other accepted command, or anything at another duel, changes it.
- When a duel's clock is looked at, the game ends exactly if that turn has lasted its whole length. The loser is never a player who was waiting for their opponent. Before each such ending, the server checks that no shutdown has begun.
- When the server checks whether someone is idle, it decides to drop them exactly if they aren't at a duel that has both players, and their silence has lasted the limit. It never does so while they have notices waiting, and that decision ends no game that has both players.

## What's only tested

- Reading commands, the wording and the pictures, and so that the words say what the notice does.
- That each notice is sent when it's due, that an announcement such as "bob tears 3" names the move that was made, and that no extra notice or choice of refusal carries a hint that was worked out some other way than by chain values.
- Who may join or watch, the list of duels, who wins a forfeit, that `look`, `tears`, `duels` and `help` answer the one who asked, and that a refused command changes nothing.
- How the easy and normal computers play, the terms of the computer's treaties, and that its random picks vary and its choice is a real one.
- When a silence begins, that part of a line counts as silence, and who is warned of the time and when.
- That clocks and silences are looked at promptly and by the real time, whatever anyone sends or leaves unread, and that the options set their lengths.
- That every place has room for what's done in it, and that a crowd makes no command much slower.
- Races, slow readers, shutdown, and that a lost connection gives up its own name and seat.

For the first four of these points, a random crowd types into both the server and a plain version of it that searches every game, and every word that they read has to match, during a shutdown too, and as time passes. Those games have at most 11 dolls. Some are against the computer, and the plain version checks that each of its moves is one that its level allows. A script plays the largest game through the built server, before 200 spectators, and checks its chain values and how many slips its review has. Just before the end, 200 more come and all ask for its moves at once. It also lets both time limits run out on the real clock, plays the computer on the largest chains, and beats the hard one 1,000 times with perfect play. Chain values are also compared with the published ones for Kayles, Dawson's Kayles and Nim.

Another script fills the built server at `64M` and `256M` with spectators who stall at the heaviest games that we know of, and with games against the computer. A third times each command among 60 duels and among as many as fit, up to 14,000, and then has a player tear during a flood of `duels`.

## What's checked at run time

Overflow, lookups and each `require` are checked at run time, where the compiler can't rule a failure out. If such a check failed, it would undo that command and end that one connection. One that failed as a duel's clock was looked at would be logged, and leave that duel as it was.
