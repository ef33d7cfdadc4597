// Warning a player whose turn is running out, and ending their game when it has.
part of hall

// Returns the hosts of the duels that `check_clock` would change.
pub fn Hall.duels_due(self, now: MonotonicTime) -> List<Name> {
  claim every host: Name {
    if @has_waited_a_turn(host, now) { result.has(host) }
  }

  @duels.hosts_where(duel => duel.alarm(@limits.turn, now) is not none)
}

// The duel may have moved on, or ended, since it was found to be due.
pub fn Hall.check_clock(edit self, edit tx: Tx, host: Name, now: MonotonicTime) {
  claim @keeps_other_duels(old self, host)
  claim if (old self).has_waited_a_turn(host, now) {
    @duels.get(host) is none and Game.time_out called
  } else {
    @keeps_game(old self, host)
  }

  duel = @duels.get(host) else return
  match duel.alarm(@limits.turn, now) {
    none => {}
    some(:warning) => {
      slow = duel.awaited() else panic("a clock runs for someone")
      @duels.note_warning(host)
      @tell(edit tx, slow, :time_is_short)
    }
    some(:time_up) => {
      @duels.game_to_edit(host).time_out()
      @show_change(edit tx, host, now)
    }
  }
}

// The rest of this file defines terms for claims, and never runs.

spec fn Hall.has_waited_a_turn(self, host: Name, now: MonotonicTime) -> Bool {
  @duels.get(host) is some(duel)
    and duel.turn is some(turn)
    and now - turn.began >= Duration.from_seconds(@limits.turn)
}

// Whether this host's duel, if it's still here, has a whole turn from now, and no other has gained
// or lost any time.
spec fn Hall.starts_turn(self, earlier: Hall, host: Name, now: MonotonicTime) -> Bool {
  (@duels.get(host) is none or @duels.get(host) is some(duel) and duel.turn == Turn { began: now })
    and every other: Name { other == host or @keeps_clock(earlier, other) }
}

// Whether this host's duel, if it's still here, has been waiting since the same time.
spec fn Hall.keeps_clock(self, earlier: Hall, host: Name) -> Bool {
  if earlier.duels.get(host) is some(before) and @duels.get(host) is some(duel) {
    duel.turn?.began == before.turn?.began
  } else {
    true
  }
}
