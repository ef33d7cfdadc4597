// All the duels, which can be looked up by host or listed in the lobby's order.
import shared_state { Table, Visitor }
import ./directory { Directory }
import ./duel { Duel, Turn }
import ./game { Game }
import ./name { Name }
import ./notice { Listed }

// The directory has each duel's host and guest. Only `add`, `seat_guest` and `remove` can change
// those, and they keep it in step. So nothing here may hand out a whole Duel to be edited.
pub type Duels { by_host: Table<Name, Duel> = Table(), directory: Directory = Directory() }

pub fn Duels.new() -> Duels { Duels {} }

pub fn Duels.visit(edit self, edit visitor: Visitor) { @by_host.visit(edit visitor) }

pub fn Duels.get(self, host: Name) -> read Duel? {
  from self

  @by_host.get(host)
}

pub fn Duels.at(self, host: Name) -> read Duel {
  from self

  @by_host.at(host)
}

pub fn Duels.hosts_where(self, matches: fn(Duel) -> Bool) -> List<Name> {
  @by_host.keys_where((_, duel) => matches(duel))
}

// The duels that the lobby lists, and how many more there are.
pub fn Duels.listed(self) -> Frozen<List<Listed>> { @directory.listed }

pub fn Duels.unlisted(self) -> Int { @by_host.size() - @directory.listed.size }

pub fn Duels.add(edit self, take duel: Duel) {
  proved require @get(duel.host) is none
  claim identical(@get(duel.host), some(duel)) and @differs_only_at(old self, duel.host)

  @directory.add(duel.listed())
  @by_host.put(duel.host, duel)
}

// Takes a duel's free seat, which starts its clock.
pub fn Duels.seat_guest(edit self, host: Name, guest: Name, now: MonotonicTime) {
  claim @differs_only_at(old self, host)
  claim (old self).get(host) is some(before)
    and @get(host) is some(duel)
    and identical(duel, Duel { ..before, guest: :person(guest), turn: Turn { began: now } })

  edit duel = @by_host.at_to_edit(host)

  // The directory finds an entry by its place in the order, and having a guest changes that place.
  // So the old entry has to go before the guest is set.
  @directory.remove(duel.listed())
  duel.guest = :person(guest)
  duel.turn = Turn { began: now }
  @directory.add(duel.listed())
}

pub fn Duels.remove(edit self, host: Name) {
  claim @get(host) is none and @differs_only_at(old self, host)

  @directory.remove(@at(host).listed())
  @by_host.remove(host)
}

// The rest change only what the directory doesn't have.
pub fn Duels.start_turn(edit self, host: Name, now: MonotonicTime) {
  @by_host.at_to_edit(host).turn = Turn { began: now }
}

pub fn Duels.note_warning(edit self, host: Name) {
  if edit @by_host.at_to_edit(host).turn is some(turn) { turn.is_warned = true }
}

pub fn Duels.game_to_edit(edit self, host: Name) -> edit Game { @by_host.at_to_edit(host).game }

pub fn Duels.spectators_to_edit(edit self, host: Name) -> edit List<Name> {
  @by_host.at_to_edit(host).spectators
}

spec fn Duels.differs_only_at(self, earlier: Duels, host: Name) -> Bool {
  every other: Name { other == host or identical(@get(other), earlier.get(other)) }
}
