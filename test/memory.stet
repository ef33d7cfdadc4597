// Fills the built server under a memory limit, which a simulation doesn't have. Those who read what
// they're sent have to play on.
import net
import tasks
import ./built { Client, connect, connect_with_small_buffer, enter, with_memory }
import ./crowds { add_hosts, expect_prompt_tear, play_opening }
import ./games { evens_first, largest_deal, treaty_of, widest_treaty }

// A treaty for nine chains of 20, and the order in which their dolls are torn, one at a time.
data Plan { treaty: Text, dolls: List<Int> }

const long_game = Plan { treaty: "end 1 middle 1", dolls: evens_first }

type Pair { name: Text, host: Client, guest: Client }

fn enter_pair(port: net.Port, name: Str) -> Pair? {
  Pair { name, host: try enter(port, name), guest: try enter(port, "{name}-guest") }
}

fn Pair.sit_down(edit self) {
  _ = @host.say("host {largest_deal}", "Waiting for someone")
  _ = @guest.say("join {@name}", "is drafting")
}

fn Pair.begin(edit self, treaty: Str) {
  _ = @host.say("draft {treaty}", "is choosing")
  _ = @guest.say("first", "Your tear.")
}

fn Pair.tear(edit self, dolls: [Int]) {
  for at, doll in dolls {
    edit player = if at % 2 == 0 { @guest } else { @host }
    _ = player.say("tear {doll}", "tears {doll}.")
  }
}

fn Pair.play(edit self, plan: Plan) {
  @begin(plan.treaty)
  @tear(plan.dolls)
  _ = @host.read_until("lobby")
  _ = @guest.read_until("lobby")
}

// Has a newcomer watch a duel, ask for far more than their connection holds, and read no more.
fn stall(port: net.Port, name: Str, host: Str) -> Client? {
  var client = try connect_with_small_buffer(port)
  client.give_name(name)
  _ = client.say("watch {host}", "is drafting")
  client.send("help\n".repeat(4000))
  client
}

// Those who stalled all begin to read at once.
fn expect_whole_games(edit stalled: List<Client>) {
  tasks.each(edit stalled, (_, client) => {
    seen = client.read_until("You're back in the lobby.")
    tears = seen.lines().count(line => line.words().get(1) == "tears" and line.ends_with("."))
    has_review = seen.contains("Turning points:") or seen.contains("No turning points:")
    if tears != 180 or not has_review { panic("a spectator read {tears} tears, or no review") }
  })
}

fn stall_at_many_games(port: net.Port, pair_count: Int) {
  var ann = Client(port, "ann"), bob = Client(port, "bob")
  play_opening(edit ann, edit bob)
  var x = enter_pair(port, "x") else panic("there's no room for x")
  var pairs = List<Pair>(), stalled = List<Client>()
  for i in 0..pair_count {
    var pair = enter_pair(port, "pair-{i}") else continue
    pair.sit_down()
    pair.begin(long_game.treaty)
    pairs.push(pair)
  }

  for i in 0..440 {
    x.sit_down()
    if stall(port, "fan-{i}", "x") is some(fan) { stalled.push(fan) }
    x.play(long_game)
  }

  if 4 + 2 * pairs.size + stalled.size < 100 { panic("there are fewer than 100 places") }
  for edit pair in pairs { pair.tear(long_game.dolls[..179]) }
  expect_prompt_tear(edit ann, edit bob)
}

fn stall_at_one_game(port: net.Port) {
  var x = enter_pair(port, "x") else panic("there's no room for x")
  x.sit_down()
  var stalled = List<Client>()
  for i in 0..240 {
    if stall(port, "fan-{i}", "x") is some(fan) { stalled.push(fan) }
  }

  x.play(long_game)
  expect_whole_games(edit stalled)
}

// These have the largest boards and treaties, and the longest verdicts that we know of. With only
// odd sizes, every tear wins if any does.
const heaviest_games: List<Plan> = [
  Plan { ..long_game, treaty: widest_treaty },
  Plan {
    treaty: treaty_of(List.filled_by(10, i => 2 * i + 1)),
    dolls: List.filled_by(180, at => at + 1),
  },
]

// However many places there are, each is taken by someone who stalls at a game of their own.
fn stall_in_every_place(port: net.Port, plan: Plan) {
  var x = enter_pair(port, "x") else panic("there's no room for x")
  var stalled = List<Client>()
  loop {
    x.sit_down()
    stalled.push(stall(port, "fan-{stalled.size}", "x") else break)
    x.play(plan)
  }

  x.play(plan)
  expect_whole_games(edit stalled)
}

// Everyone plays a long game against the computer, and they all get near the end together.
fn play_computer_in_every_place(port: net.Port) {
  var players = List<Client>()
  while enter(port, "solo-{players.size}") is some(player) { players.push(player) }

  for edit player in players {
    _ = player.say("solo draft easy {largest_deal}\ndraft end 1 middle 1", "Your tear.")
  }

  for turn in 0..90 {
    for edit player in players {
      tears =
        player.say("tears", "Legal tears").trim_prefix("Legal tears: ").trim().split(',').list()
      _ = player.say("tear {tears[tears.size / 2]}", if turn < 89 { "Your tear." } else { "lobby" })
    }
  }
}

// Someone who has been welcomed has their minute, however many come after them.
fn crowd_out_a_newcomer(port: net.Port) {
  var eve = connect(port) else panic("there's no room for eve"), hosts = List<Client>()
  add_hosts(port, edit hosts, 1000)
  _ = tasks.sleep(5.5s)
  if connect(port) is not none { panic("a full server let someone in") }
  eve.give_name("eve")
}

fn main() {
  for pair_count in [150, 10] {
    with_memory("256M", port => stall_at_many_games(port, pair_count))
  }

  with_memory("64M", stall_at_one_game)
  for plan in heaviest_games { with_memory("64M", port => stall_in_every_place(port, plan)) }
  with_memory("64M", play_computer_in_every_place)
  with_memory("64M", crowd_out_a_newcomer)
}
