// Acts on the time that passes. This is no connection's job, since a connection can be held up by
// a client that doesn't read.
import shared_state
import tasks
import server/listener
import ./hall { Shared }
import ./name { Name }

// Looking this often keeps no timers, which could outlive the turn that they were set for.
const tick = 100ms

pub fn run() {
  while tasks.sleep(tick) is :woke {
    now = Clock.monotonic()
    for who in shared_state.read(Shared, state => state.idle_members(now)) {
      hall.doorbell(who).wake_all()
    }

    // Each duel has a task, so that a busy server can't make them queue for their results.
    _ = tasks.map(shared_state.read(Shared, state => state.duels_due(now)), host => {
      tasks.isolated(() => check_clock(host)) catch why {
        Log.line("couldn't check a duel's clock: {why}")
      }
    })
  }
}

fn check_clock(host: Name) {
  claim before hall.Hall.check_clock { last listener.is_stopping returned false }

  if listener.is_stopping() { return }
  shared_state.change(Shared, (state, tx) => state.check_clock(edit tx, host, Clock.monotonic()))
}
