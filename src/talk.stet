// Handles one connection: it asks for a name, and then reads commands and sends notices.
import net
import shared_state { Tx }
import tasks
import server/listener
import ./board { Deal }
import ./command { Command }
import ./hall { Hall, Shared }
import ./name { Name }
import ./refusal { Refusal }
import ./words

const max_line_size = 512
const time_for_name = 60s
const batch_size = 16 << 10

pub const options: listener.Options = listener.Options {
  // The listener's limits count from the last byte, so sign_in and the hall keep the time instead.
  idle_timeout: forever,
  shutdown_timeout: 4s,
  files_per_connection: 0,
  // A place may hold a whole game, all of its notices, and buffers for what's read and sent.
  memory_per_connection: 1 << 20,
  evict_when_full: :never,
  limits: tasks.Limits {
    // This is the library's default. No command comes near it, so it stops only a runaway loop.
    cpu: :per_slice(10s),
    // This is far above a place's share, since what a move adds to the outboxes of up to 1,000
    // spectators counts against the connection that made it.
    memory: 64 << 20,
  },
}

// However a connection ends, its Visit is dropped, and that frees the name and any seat.
unique type Visit { who: Name } cleanup exit(who)

fn exit(who: Name) {
  if listener.is_draining() { return }  // The server ended this connection, so it's no forfeit.
  shared_state.change(Shared, (state, tx) => state.exit(edit tx, who, Clock.monotonic()))
}

pub fn handle_connection(edit connection: listener.Connection) {
  // A connection acts and reads only under the name that it was granted.
  claim before carry_out(who: sender) {
    any sign_in returned some(granted) { sender == granted.who }
  }

  claim before send_notices(who: reader) {
    any sign_in returned some(granted) { reader == granted.who }
  }

  claim before dismiss_if_idle(who: idler) {
    any sign_in returned some(granted) { idler == granted.who }
  }

  // Only a command takes anyone to another duel, so nobody falls more than one duel behind.
  claim before carry_out(who: sender) { last Hall.has_notices(who: sender) returned false }

  // Nobody who asks to go is left with notices that their last command brought.
  claim if succeeds {
    after carry_out returned _ { send_notices returned _ }
  }

  visit = sign_in(edit connection) else return
  who = visit.who
  loop {
    line = next_line(edit connection, who) else return connection.send(words.idle_too_long)
    shared_state.change(Shared, (state, _) => state.note_line(who, Clock.monotonic()))
    send_notices(edit connection, who)  // A whole game may have gone by during a long send.
    if answer(who, line) is :hang_up { break }
  }

  send_notices(edit connection, who)
  connection.send(words.goodbye)
}

// A line that a member has ended. Nothing is kept of one that's too long.
type Line = whole(List<u8>) | overlong

// Waits for the member's next line, and sends their notices meanwhile. Returns none if they've been
// dismissed as idle.
fn next_line(edit connection: listener.Connection, who: Name) -> Line? {
  var has_overflowed = false
  loop {
    send_notices(edit connection, who)
    connection.mark_idle()
    match wait_for_event(edit connection, who) {
      :line_ended(bytes) => return if has_overflowed { :overlong } else { :whole(bytes) }
      :notices_waiting => continue
      :overflow => has_overflowed = true
      :long_silence => {}
    }

    // Part of a line is silence too, however fast it comes.
    if dismiss_if_idle(edit connection, who) { return none }
  }
}

// What ends a wait on a member's connection. After an overflow, a line has only its last bytes.
type Event = line_ended(List<u8>) | notices_waiting | overflow | long_silence

// A line's overflow is dropped as it arrives, so that it can't hold up notices or the idle limit.
fn wait_for_event(edit connection: listener.Connection, who: Name) -> Event {
  line = connection.read_line_or(
    max_line_size,
    hall.doorbell(who),
    () => has_notices(who) or is_idle(who),
  ) catch reason {
    if reason is :too_long {
      connection.skip(connection.buffered().find_or_end('\n'))
      return :overflow
    }

    // A shutdown ends the wait even if there are notices to send.
    if reason is :draining {
      send_notices(edit connection, who)
      connection.mark_idle()
    }

    fail reason
  }

  if line is some(bytes) { return :line_ended(bytes) }
  if has_notices(who) { :notices_waiting } else { :long_silence }
}

fn has_notices(who: Name) -> Bool { shared_state.read(Shared, state => state.has_notices(who)) }

fn is_idle(who: Name) -> Bool {
  shared_state.read(Shared, state => state.is_idle(who, Clock.monotonic()))
}

fn dismiss_if_idle(edit connection: listener.Connection, who: Name) -> Bool {
  claim before Hall.dismiss_if_idle(who: idler) { idler == who }
  claim if succeeds and result { Hall.dismiss_if_idle returned true }

  // Nobody is dropped with notices that they haven't been sent.
  claim before Hall.dismiss_if_idle { last Hall.has_notices(who: who) returned false }

  if not is_idle(who) { return false }

  // A line may have arrived during a long send. This takes in any input, without waiting.
  _ = connection.wait_for(hall.doorbell(who), 0s, () => false)
  if connection.buffered().has('\n') { return false }
  shared_state.change(
    Shared,
    (state, tx) => not state.has_notices(who)
      and state.dismiss_if_idle(edit tx, who, Clock.monotonic()),
  )
}

// A game's words take more memory than its notices, so only a batch of them is made at a time.
fn send_notices(edit connection: listener.Connection, who: Name) {
  claim before Hall.has_notices(who: owner) { owner == who }
  claim before Hall.take_notices(who: owner) { owner == who }
  claim if succeeds { last Hall.has_notices(who: who) returned false }

  while has_notices(who) {
    var batch = ""
    for notice in shared_state.change(Shared, (state, _) => state.take_notices(who)) {
      if batch.size >= batch_size { connection.send(replace(edit batch, "")) }
      batch.add(words.of(notice.value, who))
    }

    connection.send(batch)
  }
}

type NextStep = read_on | hang_up

// Carries out a line's command, or else leaves its sender a notice that says why not.
fn answer(who: Name, line: Line) -> NextStep {
  {
    :whole(bytes) = line else fail Refusal.line_too_long
    order = command.parse(bytes.utf8_lossy()) else return :read_on
    shared_state.change(
      Shared,
      (state, tx) => carry_out(edit state, edit tx, who, order, Clock.monotonic()),
    )
    if order is :quit { :hang_up } else { :read_on }
  } catch Refusal(refusal) {
    shared_state.change(Shared, (state, tx) => state.tell(edit tx, who, :refused(refusal)))
    :read_on
  }
}

fn carry_out(edit state: Hall, edit tx: Tx, who: Name, order: Command, now: MonotonicTime) {
  claim state.follows(old state)
  claim state.keeps_games_of_others(old state, who)
  claim if order is :play(action) {
    succeeds == (old state).allows(who, action)
      and (fails or state.results_from(old state, who, action))
  }

  claim if order is not :play(_) | :leave | :quit {
    every host: Name { state.keeps_game(old state, host) }
  }

  claim if order is :moves {
    succeeds == (old state).is_at_a_drafted_game(who)
      and state.differs_only_for(old state, who)
      and (fails or state.has_listed_moves(old state, who))
  }

  // A command moves nobody from place to place but its sender, unless it closes their duel.
  claim before Hall.host(who: mover) { mover == who }
  claim before Hall.solo(who: mover) { mover == who }
  claim before Hall.join(who: mover) { mover == who }
  claim before Hall.watch(who: mover) { mover == who }
  claim before Hall.get_up(who: mover) { mover == who }

  // These pass on Hall's own claims about the first chains, and about closing a leaver's duel.
  claim before Hall.host(deal: dealt) {
    order is :host(asked) and (asked is none or asked == dealt)
  }

  claim before Hall.solo(opponent: seated, deal: dealt) {
    order is :solo(opponent, asked) and seated == opponent and (asked is none or asked == dealt)
  }

  claim if order is :leave { Hall.leave(who: who) called }
  claim if order is :quit { Hall.get_up(who: who) called }

  match order {
    :help => state.tell(edit tx, who, :help)
    :duels => state.list_duels(edit tx, who)
    :host(deal) => state.host(edit tx, who, deal else random_deal(), now)
    :solo(opponent, deal) => state.solo(edit tx, who, opponent, deal else random_deal(), now)
    :join(host) => state.join(edit tx, who, host, now)
    :watch(player) => state.watch(edit tx, who, player, now)
    :play(action) => state.play(edit tx, who, action, now)
    :look => state.look(edit tx, who)
    :tears => state.list_tears(edit tx, who)
    :moves => state.list_moves(edit tx, who)
    :leave => state.leave(edit tx, who, now)
    :quit => state.get_up(edit tx, who, now)
  }
}

// Three chains of 4 to 11 dolls are too many to see through, and few enough for a short game.
fn random_deal() -> Deal { List.filled_by(3, _ => 4 + Random.below(8)) }

// A line that isn't a name closes the connection, since the client may speak some other protocol.
fn sign_in(edit connection: listener.Connection) -> Visit? {
  claim if succeeds and result is some(visit) { Hall.enter(who: visit.who) returned true }

  // Asking for a name that's taken doesn't cost its holder their name or their game.
  claim if succeeds { Hall.exit never called }

  connection.send(words.welcome)
  loop {
    connection.mark_idle()
    line = tasks.limit_waits(time_for_name, () => connection.read_line(max_line_size))
    who = name.parse(line.utf8_lossy()) else {
      connection.send(words.not_a_name)
      return none
    }

    if shared_state.change(Shared, (state, tx) => state.enter(edit tx, who, Clock.monotonic())) {
      return Visit { who }
    }

    connection.send(words.name_is_taken)
  }
}

// The listener calls this whenever a connection ends, unless handle_connection returned normally.
pub fn send_goodbye(socket: net.Conn, reason: listener.EndReason) {
  goodbye = match reason {
    :full => words.server_is_full
    :draining => words.shutting_down
    :idle => words.name_came_late
    :too_long => words.first_line_too_long
    :stopped(_) | :closed | :aborted => return
  }

  _ = Net.write(socket, goodbye)
}
