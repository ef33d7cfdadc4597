// The state that all connections share: who is here.
import shared_state { SharedState, Table, Visitor }
import ./name { Name }

pub shared port Shared = SharedState<Hall>

data Member {}

pub type Hall { members: Table<Name, Member> = Table() }

fn Hall.visit_tables(edit self, edit visitor: Visitor) { @members.visit(edit visitor) }

pub fn new() -> SharedState<Hall> { shared_state.new(Hall {}, Hall.visit_tables) }

// Returns false if the name is taken.
pub fn Hall.enter(edit self, who: Name) -> Bool {
  if @members.has(who) { return false }
  @members.put(who, Member {})
  true
}

pub fn Hall.exit(edit self, who: Name) { @members.remove(who) }
