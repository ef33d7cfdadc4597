// The terms in which the other parts claim what a change leaves alone. Nothing here runs.
part of hall

// Whether every duel that's still here has gone on from where it was. A seat never changes hands,
// so nobody who has watched a verdict can take one.
pub spec fn Hall.follows(self, earlier: Hall) -> Bool {
  every host: Name {
    if earlier.duels.get(host) is some(before) and @duels.get(host) is some(duel) {
      duel.game.follows(before.game) and (before.guest is none or duel.guest == before.guest)
    }
  }
}

// Whether this host's game, if they had one, is still here and just as it was.
pub spec fn Hall.keeps_game(self, earlier: Hall, host: Name) -> Bool {
  if earlier.duels.get(host) is some(before) {
    @duels.get(host) is some(duel) and identical(duel.game, before.game)
  } else {
    true
  }
}

// Whether every game is as it was, apart from one that this member was playing.
pub spec fn Hall.keeps_games_of_others(self, earlier: Hall, who: Name) -> Bool {
  every host: Name {
    role_in(earlier.members, who) == :seated(host) or @keeps_game(earlier, host)
  }
}

spec fn Hall.keeps_other_duels(self, earlier: Hall, host: Name) -> Bool {
  every other: Name {
    other == host or identical(@duels.get(other), earlier.duels.get(other))
  }
}

// Whether every duel, with its game and its clock, is as it was, and so is every other member. This
// one is still in the same place.
pub spec fn Hall.differs_only_for(self, earlier: Hall, who: Name) -> Bool {
  identical(self, Hall { ..earlier, members: @members })
    and role_in(@members, who) == role_in(earlier.members, who)
    and every other: Name {
      other == who or identical(@members.get(other), earlier.members.get(other))
    }
}
