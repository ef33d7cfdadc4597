import random
import ./plain_hall { PlainHall }
import ./time_limits { TimeLimits }

const usual_limits = TimeLimits { turn: 180, idle: 1800 }

const people: List<Name> = ["ann", "bob", "cat", "dan"]

// Tears come up often enough that most games which start can finish.
const lines: List<Text> = [
  "host 3 2",
  "solo 3 2",
  "solo draft easy 3 2",
  "join ann",
  "join bob",
  "join cat",
  "watch ann",
  "watch bob",
  "watch dan",
  "draft end 1 2 middle 1",
  "draft end 2",
  "first",
  "second",
  "look",
  "tears",
  "moves",
  "duels",
  "tear 1",
  "tear 2",
  "tear 3",
  "tear 4",
  "tear 5",
  "tear 1-2",
  "tear 2-3",
  "tear 4-5",
]

fn obeys(who: Name, line: Str) -> Bool {
  {
    order = command.parse(line) else panic("the line isn't blank")
    shared_state.change(
      Shared,
      (state, tx) => carry_out(edit state, edit tx, who, order, Clock.monotonic()),
    )
    true
  } catch _ {
    false
  }
}

fn enter(who: Name) {
  expect shared_state.change(Shared, (state, tx) => state.enter(edit tx, who, Clock.monotonic()))
}

// Has a crowd do anything, and returns how many verdicts and wins were read. People read late here,
// so notices are still waiting when they change places.
fn count_verdicts_and_wins(seed: u64) -> (Int, Int) {
  var rng = random.new(seed), last_watched = Map<Name, Bool>(), verdicts = 0, wins = 0
  for who in people { enter(who) }

  for _ in 0..2000 {
    who = people[rng.below(people.size)]
    match rng.below(200) {
      0 => {
        exit(who)
        enter(who)
        last_watched[who] = false
      }
      1 => _ = obeys(who, "leave")
      2..=20 => {
        notices = shared_state.change(Shared, (state, _) => state.take_notices(who))
        text = notices.map(notice => words.of(notice.value, who)).join("")
        if text.contains("Verdict") { expect last_watched.get(who) == true }
        verdicts += text.count("Verdict")
        wins += text.count("wins!")
      }
      else => {
        line = lines[rng.below(lines.size)]
        verb = line.cut(' ').0
        if obeys(who, line) and verb is "host" | "solo" | "join" | "watch" {
          last_watched[who] = verb == "watch"
        }
      }
    }
  }

  (verdicts, wins)
}

test "only those who last asked to watch read a verdict" (seed: u64)
    with Shared = hall.new(usual_limits) {
  _ = count_verdicts_and_wins(seed)
}

test "the crowd gets as far as verdicts and wins" with Shared = hall.new(usual_limits) {
  (verdicts, wins) = count_verdicts_and_wins(1)
  expect verdicts > 0 and wins > 0
}

test "a duel has room for 1,000 spectators" with Shared = hall.new(usual_limits) {
  for who in people { enter(who) }
  expect obeys("ann", "host") and obeys("bob", "host") and obeys("cat", "watch bob")
  for i in 0..1000 {
    enter("fan-{i}")
    expect obeys("fan-{i}", "watch ann")
  }

  expect not obeys("cat", "watch ann") and obeys("cat", "look")  // cat is still watching bob.
  expect obeys("fan-0", "watch ann")
  expect obeys("fan-0", "leave") and obeys("cat", "watch ann")
}

fn check_clocks(now: MonotonicTime) {
  for host in shared_state.read(Shared, state => state.duels_due(now)) {
    shared_state.change(Shared, (state, tx) => state.check_clock(edit tx, host, now))
  }
}

// Whoever is dropped comes straight back. Returns a line about each.
fn replace_the_idle(edit plain: PlainHall, now: MonotonicTime) -> Text {
  idle = shared_state.read(Shared, state => state.idle_members(now))
  expect idle.sorted() == people.filter(who => plain.is_idle(who))

  var dropped = ""
  for who in people {
    is_dropped =
      shared_state.change(Shared, (state, tx) => state.dismiss_if_idle(edit tx, who, now))
    expect is_dropped == plain.is_idle(who)
    if not is_dropped { continue }
    shared_state.change(Shared, (state, tx) => state.exit(edit tx, who, now))
    expect shared_state.change(Shared, (state, tx) => state.enter(edit tx, who, now))
    plain.exit(who)
    plain.enter(who)
    dropped.add("{who} was idle\n")
  }

  dropped
}

// Has a crowd type into both halls, and returns all that was read. People read late here, unless
// the plain hall needs to learn what the computer did.
fn compare_with_plain_hall(seed: u64, steps: Int, limits: TimeLimits) -> Text {
  with Shared = hall.new(limits) {
    compare_steps(seed, steps, PlainHall(limits.turn, limits.idle))
  }
}

fn compare_steps(seed: u64, steps: Int, take plain: PlainHall) -> Text {
  var rng = random.new(seed), now = Clock.monotonic(), seen = ""
  for who in people {
    enter(who)
    plain.enter(who)
  }

  for _ in 0..steps {
    seconds = if rng.below(40) == 0 { rng.below(100) } else { rng.below(2) }
    now += Duration.from_seconds(seconds)
    plain.pass(seconds)
    check_clocks(now)
    seen.add(replace_the_idle(edit plain, now))

    who = people[rng.below(people.size)]
    line = plain.make_up_line(edit rng, who)
    plain.hear(who, line)
    shared_state.change(Shared, (state, _) => state.note_line(who, now))
    order = command.parse(line) else panic("the line isn't blank")
    shared_state.change(
      Shared,
      (state, tx) => carry_out(edit state, edit tx, who, order, now),
    ) catch Refusal(refusal) {
      shared_state.change(Shared, (state, tx) => state.tell(edit tx, who, :refused(refusal)))
    }

    reader = if plain.awaits_computer(who) { who } else { people[rng.below(people.size)] }
    notices = shared_state.change(Shared, (state, _) => state.take_notices(reader))
    text = notices.map(notice => words.of(notice.value, reader)).join("")
    plain.follow_computer(reader, text)
    expect text == plain.read(reader)
    seen.add(text)
  }

  seen
}

type Limit = Int where 1 <= it <= 90

test "everyone reads just what a plain hall would tell them" (seed: u64, turn: Limit, idle: Limit) {
  _ = compare_with_plain_hall(seed, 300, TimeLimits { turn, idle })
}

test "the plain hall's crowd reads every kind of finding" {
  seen = compare_with_plain_hall(1, 20_000, TimeLimits { turn: 60, idle: 60 })
  for finding in [
    "by going first.",
    "by going second.",
    "should win, by tearing",
    "should win, whatever",
    "went first, but going second",
    "went second, but going first",
    "Move 1,",
    "Move 5,",
    "No turning points",
    "No tear is left",
    "leaves, so",
    "30 seconds left",
    "runs out of time",
    "was idle",
    "Legal tears",
    "Move 5: ",
    "The draft: computer permitted",
    "is playing computer (normal)",
    "computer drafts",
    "computer chooses to go first",
    "computer chooses to let",
    "computer should win, by tearing",
    "computer tore",
    "so computer wins!",
    "runs out of time, so computer wins",
  ] {
    expect seen.contains(finding)
  }

  expect seen.lines().any(line => line.starts_with("  Move 2: ") and line.contains(", but "))
  expect seen.lines().any(line => line.contains("Chain values") and line.words().count() > 8)
}

test "a plain `host` deals three chains of 4 to 11" {
  deals = List.filled_by(200, _ => random_deal())
  expect deals.all(deal => deal.size == 3)
  expect Set.of(deals.flat_map(deal => deal.map(size => Int(size))))
    == Set.of([4, 5, 6, 7, 8, 9, 10, 11])
}

test "a spectator's list of moves is dropped if they sit down before it's sent"
    with Shared = hall.new(usual_limits) {
  for who in people { enter(who) }
  expect obeys("ann", "host 5 4") and obeys("bob", "join ann") and obeys("dan", "host")
  expect obeys("ann", "draft end 2 middle 1") and obeys("bob", "second")
  expect obeys("cat", "watch ann") and obeys("cat", "moves")

  line = each("leave", "host", "solo", "join dan")
  expect obeys("cat", line)
  notices = shared_state.change(Shared, (state, _) => state.take_notices("cat"))
  expect notices.any(notice => words.of(notice.value, "cat").contains("would have won"))
    == (line == "leave")
}

// Has ann and bob play the largest deal, a doll at a time, before cat, who reads nothing.
fn play_before_a_stalled_spectator(draft: Str, dolls: [Int]) {
  with Shared = hall.new(usual_limits) {
    for who in people { enter(who) }
    expect obeys("ann", "host{" 20".repeat(9)}") and obeys("bob", "join ann")
    expect obeys("cat", "watch ann") and obeys("ann", draft) and obeys("bob", "first")
    for at, doll in dolls {
      player: Name = if at % 2 == 0 { "bob" } else { "ann" }
      expect obeys(player, "tear {doll}")
      _ = shared_state.change(Shared, (state, _) => state.take_notices(player))
    }
  }
}

// Tearing from an end leaves the most tears for a verdict, and the even dolls leave the most
// chains.
type Order = from_an_end | evens_first | shuffled

test "a game, and all its notices, fit in one place with room to send them" (
  seed: u64,
  order: Order,
  has_even_sizes: Bool,
) {
  var rng = random.new(seed), draft = "draft end 1 middle 1"
  percent = 25 * rng.below(5)
  for place in ["end", "middle", "whole"] {
    for size in 1..=20 {
      if (has_even_sizes or size % 2 == 1) and rng.below(100) < percent {
        draft.add(" {place} {size}")
      }
    }
  }

  var dolls = List.filled_by(180, at => at + 1)
  match order {
    :from_an_end => {}
    :evens_first => dolls.sort_by(doll => doll % 2)
    :shuffled => rng.shuffle(edit dolls)
  }

  tasks.isolated(
    limits: tasks.Limits { memory: options.memory_per_connection / 4 * 3 },
    () => play_before_a_stalled_spectator(draft, dolls),
  )
}
