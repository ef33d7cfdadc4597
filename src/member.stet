// One connected person: where they are, and what they have yet to be sent.
import ./name { Name }
import ./notice { Notice }

// A duel goes by the name of its host, who is its drafter.
pub type Role = in_lobby | seated(host: Name)

// The outbox is emptied before each of the member's commands is read, and only their own duel adds
// to it, so it never holds more than one duel's notices.
pub type Member {
  pub readonly role: Role = :in_lobby,
  pub readonly outbox: List<Frozen<Notice>> = [],
}

pub fn Member.new() -> Member { Member {} }

pub fn Member.tell(edit self, notice: Frozen<Notice>) { @outbox.push(notice) }

pub fn Member.move_to(edit self, role: Role) { @role = role }

pub fn Member.take_outbox(edit self) -> List<Frozen<Notice>> { replace(edit @outbox, []) }
