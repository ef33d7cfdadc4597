// Leaving notices for members, whose connections pick them up.
part of hall

const notice_added = tasks.Notify.new()

// This wakes when the member's outbox gets a notice, or they've been idle too long.
pub fn doorbell(who: Name) -> tasks.Notify { notice_added.derive_from_text(who) }

pub fn Hall.has_notices(self, who: Name) -> Bool { @members.at(who).has_notices() }

pub fn Hall.take_notices(edit self, who: Name) -> List<Frozen<Notice>> {
  claim (old @members).get(who) is some(member) and identical(result, member.unsent())
  claim @members.get(who) is some(member) and member.unsent().is_empty()
  claim every other: Name {
    other == who or identical(@members.get(other), (old @members).get(other))
  }

  claim if role_in(old @members, who) is some(:seated(_)) {
    not result.any(notice => notice is :verdict(_, _) | :judged_moves(_, _, _))
  }

  @members.at_to_edit(who).take_outbox()
}

pub fn Hall.tell(edit self, edit tx: Tx, who: Name, notice: Notice) {
  proved require @may_tell(who, notice)

  @tell_all(edit tx, [who], notice)
}

fn Hall.announce(edit self, edit tx: Tx, host: Name, notice: Notice) {
  proved require if @duels.get(host) is some(duel) {
    duel.may_tell(notice) and duel.names_only_players(notice)
  }

  proved require not notice.is_verdict()
  claim identical(@duels, old @duels)

  @tell_all(edit tx, @duels.at(host).everyone(), notice)
}

fn Hall.tell_all(edit self, edit tx: Tx, names: [Name], notice: Notice) {
  proved require every who in names { @may_tell(who, notice) }
  claim identical(@duels, old @duels)
  claim every other: Name { role_in(@members, other) == role_in(old @members, other) }
  claim every other: Name {
    names.has(other) or identical(@members.get(other), (old @members).get(other))
  }

  claim if names is [who] { identical(@only_new_notice(old self, who), some(notice)) }

  frozen = Frozen.of(notice)
  for who in names {
    @members.at_to_edit(who).tell(frozen)
    tx.wake_all(doorbell(who))
  }
}

// The rest of this file defines terms for claims, and never runs.

// Whatever describes a game is only for those who are at it, and has to be true of it.
spec fn Hall.may_tell(self, who: Name, notice: Notice) -> Bool {
  match role_in(@members, who) {
    some(:seated(host)) => @duels.get(host) is some(duel)
      and duel.may_tell(notice)
      and notice is not :verdict(_, _) | :judged_moves(_, _, _)
      and (duel.guest is none or duel.names_only_players(notice))
    some(:watching(host)) => @duels.get(host) is some(duel) and duel.may_tell(notice)
    some(:in_lobby) | none => notice is not :waiting(_, _)
      | :scene(_)
      | :tears(_)
      | :moves(_, _)
      | :judged_moves(_, _, _)
      | :verdict(_, _)
      | :review(_, _)
  }
}

// The notice that this member has been given, if they've been given exactly one.
spec fn Hall.only_new_notice(self, earlier: Hall, who: Name) -> Notice? {
  before = (try earlier.members.get(who)).unsent()
  unsent = (try @members.get(who)).unsent()
  if unsent.size == before.size + 1 and unsent.starts_with(before) {
    unsent[before.size].value
  } else {
    none
  }
}
