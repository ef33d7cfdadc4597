// Floods the built server with commands, since work takes no time in a simulation. A player who
// moves in time has to be answered in time.
import net
import ./built { Client, with_server }
import ./crowds { add_hosts, expect_prompt_tear, play_opening }

// The shortest of several tries leaves out whatever else the machine was doing.
fn best_time<E>(work: fn() fails E) -> Duration {
  var best: Duration = forever
  for _ in 0..10 {
    start = Clock.monotonic()
    work()
    best = min(best, Clock.monotonic() - start)
  }

  best
}

// Each of these can be typed in the lobby, and leaves its typist there.
const errands: List<Text> = [
  "help\n",
  "duels\n",
  "host\nlook\nleave\n",
  "host\nduels\nleave\nduels\n",
  "solo 5 4\nfirst\ntears\nmoves\nleave\n",
  "solo draft hard 3\ndraft end 1 2\ntear 1\n",
  "watch host-1\nlook\njoin nobody\nleave\n",
]

// Times all that someone can do, from connecting to quitting.
fn time_everything(port: net.Port, edit ann: Client) -> List<(Text, Duration)> {
  var times = List<(Text, Duration)>()
  for lines in errands {
    time = best_time(() => { _ = ann.say("{lines.repeat(50)}dance", "isn't a command") })
    times.push((lines, time))
  }

  visit = best_time(() => {
    _ = ann.say("host", "Waiting for someone")
    var guest = Client(port, "guest")
    _ = guest.say("join ann\nquit", "Goodbye.")
    _ = ann.read_until("lobby")
  })

  times + [("a guest's visit", visit)]
}

// If a line's cost grew with the crowd, a flood of that line would make a player lose on time.
fn flood(port: net.Port) {
  var ann = Client(port, "ann"), bob = Client(port, "bob"), hosts = List<Client>()
  add_hosts(port, edit hosts, 60)
  among_few = time_everything(port, edit ann)

  add_hosts(port, edit hosts, 14_000)
  hosts.truncate(hosts.size - 10)  // This leaves room for the guests.
  for at, (what, time) in time_everything(port, edit ann) {
    before = among_few[at].1
    if time > before * 4 + 500us { panic("a crowd took {what} from {before} to {time}") }
  }

  add_hosts(port, edit hosts, 14_000)
  play_opening(edit ann, edit bob)
  for edit host in hosts { host.send("duels\n".repeat(100)) }
  expect_prompt_tear(edit ann, edit bob)
}

fn main() { with_server("--turn 10", flood) }
