// Dropping those who have been silent for too long outside a game.
part of hall

// Any whole line ends a silence, even one that's blank or refused.
pub fn Hall.note_line(edit self, who: Name, now: MonotonicTime) {
  @members.at_to_edit(who).quiet_since = now
}

pub fn Hall.is_idle(self, who: Name, now: MonotonicTime) -> Bool {
  member = @members.at(who)
  if now - member.quiet_since < Duration.from_seconds(@limits.idle) { return false }
  match member.role {
    :in_lobby => true
    :seated(host) | :watching(host) => @duels.at(host).guest is none
  }
}

pub fn Hall.idle_members(self, now: MonotonicTime) -> List<Name> {
  @members.keys_where((who, _) => @is_idle(who, now))
}

// Returns true if the member's connection is to end. They get up in the same change, so that nobody
// can sit down against a host who is about to be dropped.
pub fn Hall.dismiss_if_idle(edit self, edit tx: Tx, who: Name, now: MonotonicTime) -> Bool {
  claim (old @members).get(who) is some(member)
    and result
      == (not (old self).is_at_a_game(who)
        and now - member.quiet_since >= Duration.from_seconds(@limits.idle))

  claim if result { role_in(@members, who) == :in_lobby } else { identical(self, old self) }

  // Dropping someone costs nobody a game.
  claim @keeps_games_of_others(old self, who)
  claim every host: Name {
    if (old @duels).get(host) is some(duel) and duel.guest is not none {
      @keeps_game(old self, host)
    }
  }

  if not @is_idle(who, now) { return false }
  @get_up(edit tx, who, now)
  true
}

// The rest of this file defines terms for claims, and never runs.

spec fn Hall.is_at_a_game(self, who: Name) -> Bool {
  role_in(@members, who) is some(:seated(host) | :watching(host))
    and @duels.get(host) is some(duel)
    and duel.guest is not none
}
