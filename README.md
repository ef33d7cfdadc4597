# Paper Doll Treaty

Paper Doll Treaty is a server for a two-player game that you play by typing lines of text. You can play another person or the computer, or watch other people's duels.

Chains of paper dolls lie between the players. One player drafts a treaty that says how the chains may be torn, such as two dolls from an end or one from the middle. The other chooses who starts. They then take turns, and whoever makes the last tear wins. Spectators are told who should win as the game goes on. At the end, everyone gets a review of its turning points, which are the moves that gave away a win.

## Running it

Build the server and start it:

    stet build
    tmp/main --listen 127.0.0.1:9000

| Option | What it sets |
|-|-|
| `--listen HOST:PORT` | Where players connect. This one is required |
| `--turn SECONDS` | How long a turn lasts, from 1 to 86400. The default is 180 |
| `--idle SECONDS` | How long someone may be silent outside a game, from 1 to 86400. The default is 1800 |

The server exits with 2 if an option is wrong, and with 1 if it can't listen. Nothing is saved or encrypted, and there are no accounts.

## Your first game

In another terminal, connect with any line-by-line client, such as `nc 127.0.0.1 9000`. Here is a whole game against the computer, on one chain of three dolls. Type the lines that are marked with `>`, without the mark.

```text
Welcome to Paper Doll Treaty. What's your name?
> ann
Hello, ann. Type help for the rules and the commands.
There are no duels. Type host to start one, or solo to play the computer.
> solo draft hard 3
computer sits down against ann.
Each turn has 180 seconds.
The computer's level is hard.

_o___o___o_
/_\ /_\ /_\
 1   2   3

Your draft. Name each place, and then how many dolls may be torn from there:
  end      from either end of a chain, even if that's all that's left of it
  middle   from inside a chain, which leaves two
  whole    a whole chain of just that size
For example: draft end 2 middle 1 3
> draft end 1 2
ann drafts the treaty.

_o___o___o_
/_\ /_\ /_\
 1   2   3

Treaty: tear 1 or 2 from an end.
computer is choosing who starts.
computer chooses to let ann go first.

_o___o___o_
/_\ /_\ /_\
 1   2   3

Treaty: tear 1 or 2 from an end.
Your tear.
> tear 1
ann tears 1.

_o___o_
/_\ /_\
 2   3

Treaty: tear 1 or 2 from an end.
It's computer's tear.
computer tears 2-3.
No tear is left, so computer wins!

No turning points: computer chose well and never slipped.
You're back in the lobby.
> quit
Goodbye.
```

ann never had a chance, since whoever starts on that chain loses, and the computer chose accordingly. So the review, at the end, has no turning points. Type just `solo` to get the choice yourself.

To play a friend, connect once each, as ann and bob. ann types `host 3 2`, bob `join ann`, ann `draft end 1 2`, and bob `first`. If they then type `tear 4`, `tear 1-2`, `tear 3` and `tear 5` in turn, ann wins, and the review shows where bob went wrong:

    Turning points:
      Move 1, at [1-3] [4-5]: bob tore 4, but 1 would have won.

## Reading a verdict

Someone who types `watch ann` gets a verdict at each step of her duel, once it has a treaty. In that second game, they'd read this once bob had chosen to go first:

    Verdict: bob should win, by tearing 1 or 3 or 4-5.
      Chain values: 0 2 (xor 2).

A chain's value, known as its Sprague-Grundy value, sums up what it's worth under the treaty. It's the smallest number, counting from 0, that isn't the value of anything that one tear could leave of the chain. So a chain that can't be torn is worth 0.

Several chains together are worth the xor of their values, which is their sum in binary with no carrying. If the xor is 0, whoever tears next will lose to perfect play. Otherwise they can win, by always making a tear that leaves an xor of 0.

## Commands

| Command | What it does |
|-|-|
| `duels` | Lists the duels, unless you're in a game |
| `host`, `host 5 7 9` | Starts a duel, on random chains or on chains of these sizes. You'll draft |
| `solo`, `solo draft hard 5 7 9` | Starts a duel against the computer (see below) |
| `join ann` | Sits down against ann. You'll choose who starts |
| `watch ann` | Watches ann's duel, with verdicts |
| `draft end 2 middle 1 3` | Permits tearing 2 dolls from an end, or 1 or 3 from the middle. `whole 4` permits taking a chain of exactly 4 |
| `first`, `second` | Chooses when you tear. `tear first` and `tear second` mean the same |
| `tear 4`, `tear 4-6` | Tears out these dolls |
| `tears`, `look` | Lists the legal tears, or shows the duel again |
| `moves` | Lists the draft, the choice and the tears so far. Only a spectator's list says what would have won |
| `leave`, `quit` | Goes back to the lobby, or disconnects. Either forfeits your game |
| `help` | Lists the commands |

## Playing the computer

`solo [draft] [LEVEL] [SIZES]` starts a duel at once. The computer drafts and you choose who starts, or with `draft` it's the other way around. The sizes are as for `host`. The duel goes by your name, and can be watched like any other.

| Level | Its choice | Its tear |
|-|-|-|
| `easy` | At random | One that ends the game, or else any |
| `normal`, the default | As easy while more than 10 dolls are left, and then as hard | The same |
| `hard` | The one that wins | One that wins, or else any |

Its treaties have two to four terms, from `end` and `middle` with sizes 1 to 4. On dealt chains, going first is right in about half of the games. It moves at once, and takes up no place on the server. Nobody else can be called `computer`.

## Time limits

The draft, the choice and each tear are a turn each. A turn has 180 seconds. Only an accepted move starts the next one, and unused time isn't carried over. If turns are longer than 30 seconds, the player is warned when 30 are left. A player who runs out of time forfeits, and stays connected. A host has no clock until someone joins.

Someone who isn't playing or watching a duel with both seats taken is disconnected after 30 minutes of silence, which frees their name and place. That counts from their last line, or from the end of the duel that they were at if that's later. A waiting host is dropped too, which calls off their duel.

Part of a line is just silence. It's kept until the line is ended, and messages still arrive meanwhile. A newcomer has a minute to give their name.

Even in a game, someone who goes a minute without reading what they're sent is disconnected. A lost connection forfeits, and there's no resuming a game.

## Places

Each connection takes a place, from its welcome on. When none is free, a newcomer reads "Sorry: the server is full. Goodbye.", and nobody is thrown out for them.

There's one place for each 2 MB of memory. A place is allowed 1 MB, which is room for a whole game and all that's said of it, and the other half of the memory is kept spare. The memory is `STET_MEMORY` if that's set, and otherwise the container's or the machine's.

| `STET_MEMORY` | Places |
|-|-|
| `64M` | 32 |
| `256M` | 128 |
| `2G` | 1,024 |

There are never more places than three quarters of the limit on open files. A full server keeps a few more, about one in 64, for addresses that have none. What the system buffers for sockets isn't counted, so in a container, set `STET_MEMORY` to two thirds of its limit or less.

## Limits

- A person is a connection, so a player can watch their own game from a second one.
- Replies aren't delayed to hide how long they take. A winning verdict takes longer to send, so before a large crowd a reply's timing can hint at it.
- A flood still holds up everyone's moves. With 12,000 clients, a tear waited about a second behind `duels`, and up to 6 behind commands that work on the largest games. So keep `--turn` well above that on a large server.
- Someone whose link dies silently holds their name until the time limits free it. For a player, that's until their turn has run out and then for 30 minutes more. They can come back at once under another name.
- Someone who sends a line within every 30 minutes keeps their place for as long as they like, so clients that do so can still fill the server. One Internet address may hold half of the places, and one on a private network all of them.

## What's proved

The proofs cover what the server decides to do, and to tell you, once it has read a command. They trust its libraries and the times that it's given.

- **Who should win.** Under every treaty, a position is called winning exactly when some legal tear leaves the opponent a losing one. A verdict is true of the game as it stood, and its winning tears are exactly those that win.
- **Dolls.** They never rejoin or come back, and no treaty, choice or tear is ever undone.
- **Turns.** Your move is accepted exactly when it's your turn and the rules allow it, and no other connection can move under your name. Unless someone forfeits, the game goes on for as long as a tear can be made, and the last tear wins.
- **Secrecy.** While you're seated, you're never given a verdict or a spectator's list of moves, and nobody is given a review of a game that isn't over. Limits, above, has two ways around this.
- **Reviews.** A review, or a spectator's `moves`, faults exactly the moves that gave away a win, and what it suggests would have kept the win.
- **The moves so far.** `moves` lists each move once and in order, and changes no game or clock.
- **The computer.** It makes only legal moves, and only on its own turn. The hard one never gives away a win.
- **Time.** You run out of time only when your duel has waited a whole turn for you. You're never judged idle at a duel that has both players.

## What's only tested

- Tests cover the reading of commands, the wording and the pictures, and that each message is sent when it's due and hints at nothing more.
- They cover who may join or watch, the list of duels, who wins a forfeit, and that a refused command changes nothing.
- They cover the computer's treaties, how the easy and normal ones play, and that it always finds a move.
- They cover when connections are closed, warnings, unfinished lines, that the time limits act promptly, races, slow readers and shutdown.
- They cover that every place has room for what's done in it, and that a crowd makes no command much slower.

In some of these tests, a random crowd types into both the server and a plain version of it that searches every game, and every word that they read has to match. Others run the built server with the largest games, with little memory, and under a flood. To run all the proofs and tests:

    stet prove --thorough
    stet test --thorough --scripts

Overflows and lookups that the compiler can't prove safe are checked as the server runs. If such a check failed, it would undo that command and end that one connection. One that failed as a duel's clock was looked at would be logged, and leave that duel as it was.
