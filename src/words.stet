// Puts notices into words.
import ./board { max_chains }
import ./name { Name }
import ./notice { Listed, Notice }
import ./picture
import ./refusal { Refusal }
import ./treaty { max_chain_size }

const help = """
  One player drafts a treaty, which says how chains of paper dolls may be torn.
  The other chooses who starts. Whoever makes the last tear wins.

    duels             list the duels
    host              start a duel on chains that are dealt for you, and draft
    host 5 7 9        the same, on chains of these sizes
    join NAME         sit down against NAME, and choose who starts
    leave             go back to the lobby, which forfeits your game
    quit              disconnect
  """

// Returns whole lines, worded for the member who will read them.
pub fn of(notice: Notice, reader: Name) -> Text {
  match notice {
    :greeting => "Hello, {reader}. Type help for the rules and the commands.\n"
    :help => "{help}\n"
    :refused(refusal) => "Sorry: {reason(refusal)}\n"
    :duels(listed, unlisted) => duels(listed, unlisted)
    :waiting(host, board) => "\n{picture.draw(board)}\nWaiting for someone to type: join {host}\n"
    :began(players) => "{players.chooser} sits down against {players.drafter}.\n"
    :called_off(host) => "{host} calls off the duel.\n"
    :forfeited(leaver, winner) => "{leaver} leaves, so {winner} wins by forfeit.\n"
    :in_lobby => "You're back in the lobby.\n"
  }
}

fn reason(refusal: Refusal) -> Text {
  match refusal {
    :not_a_command => "that isn't a command. Type help for the list."
    :line_too_long => "that line is too long."
    :bad_deal => "name 1 to {max_chains} chains of 1 to {max_chain_size} dolls, as in: host 5 7 9"
    :no_such_duel => "nobody of that name is playing. Type duels for the list."
    :seats_taken => "both seats are taken."
    :already_seated => "you're seated at a duel. Finish it, or leave."
    :not_at_a_duel => "you aren't at a duel."
    :not_your_turn => "it isn't your turn."
    :no_treaty_yet => "the treaty hasn't been drafted yet."
    :treaty_is_signed => "the treaty has already been drafted."
    :no_starter_yet => "who starts hasn't been chosen yet."
    :starter_is_chosen => "who starts has already been chosen."
    :game_is_over => "the game is over."
    :treaty_permits_nothing => "that treaty permits no tear of these chains."
    :no_such_doll(doll) => "there's no doll {doll}."
    :not_one_chain => "those dolls aren't in one chain."
    :not_permitted => "the treaty doesn't permit that tear."
  }
}

fn duels(listed: [Listed], unlisted: Int) -> Text {
  if listed.is_empty() { return "There are no duels. Type host to start one.\n" }

  var text = "Duels:\n"
  for duel in listed {
    text.add(match duel.chooser {
      none => "  {duel.drafter} is waiting for an opponent: join {duel.drafter}\n"
      some(chooser) => "  {duel.drafter} is playing {chooser}\n"
    })
  }

  if unlisted > 0 { text.add("  and {unlisted} more\n") }
  text
}
