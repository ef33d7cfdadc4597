# Paper Doll Treaty

A duel over TCP. Chains of paper dolls lie between two players. The host drafts a treaty that says how they may be torn, the guest chooses who starts, and whoever makes the last tear wins. Spectators get a live verdict on who should win, from Sprague-Grundy values. At the end, everyone gets a review of the turning points.

    _o___o___o___o___o_     _o___o___o___o_
    /_\ /_\ /_\ /_\ /_\     /_\ /_\ /_\ /_\
     1   2   3   4   5       6   7   8   9

## Running it

    stet build
    tmp/main --listen 127.0.0.1:9000

Connect with any line-by-line client, such as `nc 127.0.0.1 9000`, and type a name. Nothing is saved or encrypted, and there are no accounts.

| Command | What it does |
|-|-|
| `duels` | Lists the duels |
| `host`, `host 5 7 9` | Starts a duel, on random chains or on chains of these sizes. You'll draft |
| `join ann` | Sits down against ann. You'll choose who starts |
| `watch ann` | Watches ann's duel, with verdicts |
| `draft end 2 middle 1 3` | Permits tearing 2 dolls from an end, or 1 or 3 from the middle. `whole 4` permits taking a chain of exactly 4 |
| `first`, `second` | Chooses when you tear |
| `tear 4`, `tear 4-6` | Tears out these dolls |
| `tears`, `look` | Lists the legal tears, or shows the duel again |
| `leave`, `quit` | Goes back to the lobby, or disconnects. Either forfeits your game |
| `help` | Lists the commands |

Here's a short game for three clients, named ann, bob and cat:

| Who | Types | cat's verdict |
|-|-|-|
| ann | `host 5 4` | |
| bob | `join ann` | |
| cat | `watch ann` | |
| ann | `draft end 2 middle 1` | bob should win, by going first. |
| bob | `first` | bob should win, by tearing 3. |
| bob | `tear 1-2` | ann should win, by tearing 3-4 or 4 or 4-5 or 6-7 or 7 or 8 or 8-9. |

## What's proved

- A position is called winning exactly when some legal tear leaves the opponent a losing one. That holds for every treaty and position, and a verdict's winning tears are exactly those tears.
- Dolls never rejoin or come back. A tear parts only the dolls on its two sides.
- No verdict is ever waiting to be sent to a seated player, of any duel. There's no review of a game until it's over, and chain values are worked out for nothing but verdicts and reviews.
- Only the drafter's seat can draft, and only the chooser's can choose. The seats then take turns, and a tear is accepted exactly when it's legal and in turn.
- Unless someone forfeits, a game goes on for just as long as a tear can be made, and the last tear wins it.
- A review faults exactly the choice and the tears that gave away a win, and each tear that it suggests would have kept the win.

## What's only tested

- Which tears `end`, `middle` and `whole` make legal, which the proofs take as given. Tests compare the results with published values for Kayles, Dawson's Kayles and Nim, and with a search of every game on small chains.
- Reading commands, laying out the first chains, the wording and the pictures.
- That a command acts for the sender's own seat, and that each person's notices reach their own connection.
- Races, disconnections, slow readers and shutdown. A script plays the largest game through the built server, before 200 spectators.

Overflow and lookups are checked at run time. If such a check failed, it would undo that command and end that one connection.
