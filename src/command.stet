// Reads the lines that a member types.
import ./board { Deal }
import ./name { Name }
import ./refusal { Refusal }
import ./treaty { Length }

pub type Command =
  | help
  | duels
  | host(Deal?)  // With no deal, the server makes one up.
  | join(Name)
  | leave
  | quit

// Returns none for a blank line.
pub fn parse(line: Str) -> Command? fails Refusal {
  lowered = line.lower_ascii()
  words = lowered.words().list()
  match words {
    [] => none
    ["help"] => :help
    ["duels"] => :duels
    ["host"] => :host(none)
    ["host", ..] => :host(parse_deal(words[1..]) else fail Refusal.bad_deal)
    ["join", who] => :join(name.parse(who) else fail Refusal.no_such_duel)
    ["leave"] => :leave
    ["quit"] => :quit
    else => fail Refusal.not_a_command
  }
}

fn parse_length(word: Str) -> Length? { Length.of(try word.parse_digits(10)) }

fn parse_deal(words: [Str]) -> Deal? {
  var sizes = List<Length>()
  for word in words { sizes.push(try parse_length(word)) }
  Deal.of(sizes)
}
