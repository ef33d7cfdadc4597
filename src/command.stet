// Reads the lines that a member types.
import ./board { Deal, Doll, Tear }
import ./computer { Computer, Level }
import ./game { Action }
import ./name { Name }
import ./refusal { Refusal }
import ./treaty { Clause, Length, Place, Treaty }

pub type Command =
  | help
  | duels
  | host(Deal?)  // With no deal, the server makes one up.
  | solo(Computer, Deal?)
  | join(Name)
  | watch(Name)
  | play(Action)
  | look
  | tears
  | moves
  | leave
  | quit

// Returns none for a blank line.
pub fn parse(line: Str) -> Command? fails Refusal {
  lowered = line.lower_ascii().replace(",", " ")
  words = lowered.words().list()
  match words {
    [] => none
    ["help"] => :help
    ["duels"] => :duels
    ["host"] => :host(none)
    ["host", ..] => :host(parse_deal(words[1..]) else fail Refusal.bad_deal)
    ["solo", ..] => parse_solo(words[1..]) else fail Refusal.bad_solo
    ["join", who] => :join(name.parse(who) else fail Refusal.no_such_duel)
    ["watch", who] => :watch(name.parse(who) else fail Refusal.no_such_duel)
    ["draft", ..] => :play(:draft(parse_treaty(words[1..]) else fail Refusal.bad_treaty))
    // A choice names the seat that starts. Only the chooser may make it, so "first" is their seat.
    ["first"] | ["tear", "first"] => :play(:choose(:chooser))
    ["second"] | ["tear", "second"] => :play(:choose(:drafter))
    ["tear", ..] => :play(:tear(parse_tear(words[1..]) else fail Refusal.bad_tear))
    ["look"] => :look
    ["tears"] => :tears
    ["moves"] => :moves
    ["leave"] => :leave
    ["quit"] => :quit
    else => fail Refusal.not_a_command
  }
}

fn parse_length(word: Str) -> Length? { Length.of(try word.parse_digits(10)) }

fn parse_deal(words: [Str]) -> Deal? {
  var sizes = List<Length>()
  for word in words { sizes.push(try parse_length(word)) }
  Deal.of(sizes)
}

// Reads "[draft] [LEVEL] [SIZES]".
fn parse_solo(words: [Str]) -> Command? {
  var rest = words, opponent = Computer { seat: :drafter, level: :normal }
  if rest is ["draft", ..] {
    opponent.seat = :chooser
    rest = rest[1..]
  }

  if rest is [word, ..] and Level.from_name(word) is some(level) {
    opponent.level = level
    rest = rest[1..]
  }

  :solo(opponent, if rest.is_empty() { none } else { try parse_deal(rest) })
}

// Each place is followed by its sizes, as in "end 1 2 middle 3".
fn parse_treaty(words: [Str]) -> Treaty? {
  var clauses = List<Clause>(), place: Place? = none, needs_size = true
  for word in words {
    if Place.from_name(word) is some(named) {
      if place is not none and needs_size { return none }
      place = named
      needs_size = true
    } else {
      clauses.push(Clause { place: try place, size: try parse_length(word) })
      needs_size = false
    }
  }

  if needs_size { none } else { Treaty(clauses) }
}

fn parse_doll(word: Str) -> Doll? { Doll.of(try word.parse_digits(10)) }

// Reads "4", "4-6" or "4 5 6". It refuses "4 6", which could mean two dolls or three.
fn parse_tear(words: [Str]) -> Tear? {
  if words is [word] and word.cut('-') is (from, some(to)) {
    first = try parse_doll(from)
    last = try parse_doll(to)
    return if first <= last { Tear { first, last } } else { none }
  }

  start = try parse_doll(try words.first())
  for at, doll in words {
    if try parse_doll(doll) != start + at { return none }
  }

  Tear { first: start, last: u8(start + words.size - 1) }
}
