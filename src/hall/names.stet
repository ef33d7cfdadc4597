// Taking a name, and giving it up.
part of hall

// Returns false if the name is taken.
pub fn Hall.enter(edit self, edit tx: Tx, who: Name, now: MonotonicTime) -> Bool {
  claim result == (who != name.computer and not (old @members).has(who))
  claim if result { @members.has(who) }

  if who == name.computer or @members.has(who) { return false }
  @members.put(who, Member(now))
  @tell(edit tx, who, :greeting)
  @tell(edit tx, who, @listing())
  true
}

pub fn Hall.exit(edit self, edit tx: Tx, who: Name, now: MonotonicTime) {
  claim every other: Name {
    if (old @members).has(other) { @members.has(other) == (other != who) }
  }

  claim @keeps_games_of_others(old self, who)
  claim if role_in(old @members, who) is some(:seated(host)) { @duels.get(host) is none }

  if not @members.has(who) { return }  // A cleanup that was interrupted runs again.
  @get_up(edit tx, who, now)
  @members.remove(who)
}
