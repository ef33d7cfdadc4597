// One connected person: where they are, and what they have yet to be sent.
import ./name { Name }
import ./notice { Notice }

// A duel goes by the name of its host, who started it.
pub type Role = in_lobby | seated(host: Name) | watching(host: Name)

// The outbox is emptied before each of the member's commands is carried out, and only their own
// duel adds to it, so it never holds more than one duel's notices.
pub type Member {
  pub readonly role: Role = :in_lobby,
  pub quiet_since: MonotonicTime,     // their last line, or the end of their last duel
  outbox: List<Frozen<Notice>> = [],  // This is private, since it may hold a verdict.
}
  // Whatever a seated player is about to be sent, it isn't a verdict.
  claim if @role is :seated(_) {
    not @outbox.any(notice => notice is :verdict(_, _) | :judged_moves(_, _, _))
  }

pub fn Member.new(now: MonotonicTime) -> Member { Member { quiet_since: now } }

pub fn Member.tell(edit self, notice: Frozen<Notice>) {
  proved require not (@role is :seated(_) and notice.is_verdict())

  @outbox.push(notice)
}

// A spectator who sits down may still have a verdict on its way, which mustn't arrive.
pub fn Member.move_to(edit self, role: Role) {
  if role is :seated(_) { @outbox.retain(notice => not notice.is_verdict()) }
  @role = role
}

pub spec fn Member.unsent(self) -> List<Frozen<Notice>> { @outbox }

pub fn Member.has_notices(self) -> Bool { not @outbox.is_empty() }

pub fn Member.take_outbox(edit self) -> List<Frozen<Notice>> { replace(edit @outbox, []) }

test "a verdict that hasn't been sent is dropped when its spectator sits down" (
  unsent: List<Notice>,
) {
  var member = Member(Clock.monotonic())
  member.move_to(:watching("ann"))
  for notice in unsent { member.tell(Frozen.of(notice)) }
  member.move_to(:seated("bob"))
  expect member.take_outbox().map(notice => notice.value)
    == unsent.filter(notice => notice is not :verdict(_, _) | :judged_moves(_, _, _))
}
