// Plays the longest game there is, under the widest treaty, before a crowd on real sockets.
import net
import ./built { Client, with_server }
import ./games { evens_first, largest_deal, widest_treaty, xor }

const crowd_size = 200

// Under the widest treaty the game is Nim, so a chain is worth its size.
fn chain_sizes(torn: [Int]) -> List<Int> {
  var sizes = List<Int>(), size = 0
  for doll in 1..=180 {
    if not torn.has(doll) { size += 1 }
    if size > 0 and (torn.has(doll) or doll % 20 == 0) { sizes.push(replace(edit size, 0)) }
  }

  sizes
}

// A second crowd comes late, and all ask at once. So does a player, whose list faults nothing.
fn list_longest_game(port: net.Port, edit player: Client, torn: [Int], slips: Int) {
  var crowd = List.filled_by(crowd_size, i => Client(port, "late-{i}"))
  for edit fan in crowd { _ = fan.say("watch ann", "Chain values") }
  for edit fan in crowd { fan.send("moves\n") }

  last = "Move {torn.size}: "
  listed = player.say("moves", last)
  moves = List.filled_by(
    torn.size,
    at => "  Move {at + 1}: {if at % 2 == 0 { "bob" } else { "ann" }} tore {torn[at]}",
  )
  if not listed.ends_with("{moves.join(".\n")}.\n") or listed.contains("would have won") {
    panic("a player's list is wrong")
  }

  for edit fan in crowd {
    lines = fan.read_until(last).lines().last_items(torn.size).map(line => Text(line))
    if lines.map(line => Text(line.cut(',').0.trim_suffix("."))) != moves
        or lines.count(line => line.contains("would have won")) != slips {
      panic("a spectator's list is wrong")
    }
  }
}

fn play_longest_game(port: net.Port) {
  var ann = Client(port, "ann"), bob = Client(port, "bob")
  var players_saw = ann.say("host {largest_deal}", "join ann")
  players_saw += bob.say("join ann", "is drafting")

  var crowd = List<Client>()
  for i in 0..crowd_size {
    var fan = Client(port, "fan-{i}")
    _ = fan.say("watch ann", "is drafting")
    crowd.push(fan)
  }

  players_saw += ann.say("draft {widest_treaty}", "is choosing")
  players_saw += bob.say("first", "Your tear.")
  if bob.say("tears", "Legal tears").count(",") != 9 * 210 - 1 { panic("some tears aren't listed") }

  var torn = List<Int>(), slips = 0
  for move, doll in evens_first {
    sizes_before = chain_sizes(torn)
    listed = sizes_before.map(size => "{size}").join(" ")
    values = "  Chain values: {listed} (xor {xor(sizes_before)}).\n"
    if move == 179 { list_longest_game(port, edit ann, torn, slips) }

    edit player = if move % 2 == 0 { bob } else { ann }
    players_saw += player.say("tear {doll}", "tears {doll}.")
    for edit fan in crowd {
      seen = fan.read_until("tears {doll}.")
      if seen.count("Verdict") != (if move == 0 { 2 } else { 1 }) {
        panic("a spectator missed a verdict")
      }

      if not seen.contains(values) { panic("a spectator read the wrong chain values") }

      // Here 89 single dolls are left, and tearing any of them wins.
      if move == 91
          and seen.lines().first_where(line => line.starts_with("Verdict"))?.count(" or ") != 88 {
        panic("some winning tears aren't listed")
      }
    }

    torn.push(doll)
    if xor(sizes_before) != 0 and xor(chain_sizes(torn)) != 0 { slips += 1 }
  }

  if players_saw.contains("Verdict") { panic("a player was sent a verdict") }
  ending = bob.read_until("lobby")
  if not ending.contains("ann wins!") or not ending.contains("Turning points:") {
    panic("the game ended wrongly")
  }

  if ending.count("  Move ") != slips { panic("the review has the wrong number of slips") }

  for edit fan in crowd { _ = fan.say("host", "Waiting for someone") }
  if bob.say("duels", "and {crowd_size - 50} more").count("is waiting") != 50 {
    panic("the wrong number of duels is listed")
  }
}

fn main() { with_server("", play_longest_game) }
