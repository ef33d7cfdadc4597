// The chains between the players. Dolls are numbered from 1 at the start, and keep their numbers.
import ./treaty { Length, Treaty, max_chain_size }

pub const max_chains = 9  // This is at the start. Tears make more.
pub const max_dolls = max_chains * max_chain_size

// This is a byte, since a stalled spectator's boards and verdicts may hold 100,000 of them.
pub type Doll = u8 where 1 <= it <= max_dolls

// The dolls from `first` to `last`, holding hands.
pub data Chain { first: Doll, last: Doll } where first <= last < first + max_chain_size

// The removal of the dolls from `first` to `last`.
pub data Tear { first: Doll, last: Doll } where first <= last

// The sizes of the chains that a game starts with.
pub type Deal = List<Length> where 1 <= it.size <= max_chains

pub fn Chain.size(self) -> Length { @last - @first + 1 }

pub fn Chain.has(self, doll: Int) -> Bool { @first <= doll <= @last }

pub fn Chain.covers(self, tear: Tear) -> Bool { @first <= tear.first and tear.last <= @last }

pub fn Chain.permits(self, treaty: Treaty, tear: Tear) -> Bool {
  @covers(tear)
    and treaty.permits(tear.first - @first, tear.last - tear.first + 1, @last - tear.last)
}

// This order has no repeats, and leaves no room for a hint at which tear is best.
pub spec fn runs_left_to_right(tears: [Tear]) -> Bool {
  every j in 0..tears.size {
    every i in 0..j {
      (tears[i].first, tears[i].last) < (tears[j].first, tears[j].last)
    }
  }
}

fn Chain.legal_tears(self, treaty: Treaty) -> List<Tear> {
  claim every tear: Tear { result.has(tear) == @permits(treaty, tear) }
  claim runs_left_to_right(result)

  var tears = List<Tear>()
  for first in @first..@last + 1 {
    for last in first..@last + 1 {
      invariant every tear: Tear {
        tears.has(tear) == (@permits(treaty, tear) and (tear.first, tear.last) < (first, last))
      }

      if @permits(treaty, Tear { first, last }) { tears.push(Tear { first, last }) }
    }
  }

  tears
}

// This stops at the first legal tear, since the computer asks about every board that it could
// leave.
pub fn Chain.can_be_torn(self, treaty: Treaty) -> Bool {
  claim result == any tear: Tear { @permits(treaty, tear) }

  for first in @first..@last + 1 {
    for last in first..@last + 1 {
      if @permits(treaty, Tear { first, last }) { return true }
    }
  }

  false
}

// What a tear leaves of this chain.
pub fn Chain.pieces(self, tear: Tear) -> List<Chain> {
  require @covers(tear)

  var pieces = List<Chain>()
  if @first < tear.first { pieces.push(Chain { first: @first, last: tear.first - 1 }) }
  if tear.last < @last { pieces.push(Chain { first: tear.last + 1, last: @last }) }
  pieces
}

pub type Board { pub readonly chains: List<Chain> }
  // No doll is in two chains.
  claim every j in 0..@chains.size {
    every i in 0..j { @chains[i].last < @chains[j].first }
  }

pub fn Board.new(deal: Deal) -> Board {
  // The chains have the sizes that were dealt, and no number is skipped.
  claim result.chains.size == deal.size and result.chains[0].first == 1
  claim every at, chain in result.chains { chain.last - chain.first + 1 == deal[at] }
  claim every at in 1..deal.size { result.chains[at].first == result.chains[at - 1].last + 1 }

  var chains = List<Chain>(), dealt = 0
  for size in deal {
    chains.push(Chain { first: u8(dealt + 1), last: u8(dealt + size) })
    dealt += size
  }

  Board { chains }
}

pub fn Board.has(self, doll: Int) -> Bool { @chains.any(chain => chain.has(doll)) }

// Whether the dolls of this tear are all in one chain.
pub fn Board.covers(self, tear: Tear) -> Bool { @chains.any(chain => chain.covers(tear)) }

pub fn Board.is_legal(self, treaty: Treaty, tear: Tear) -> Bool {
  // This is said without Chain's helpers, which the other claims share with the code.
  claim result == any chain in @chains {
    chain.first <= tear.first
      and tear.last <= chain.last
      and treaty.permits(
        tear.first - chain.first,
        tear.last + 1 - tear.first,
        chain.last - tear.last,
      )
  }

  @chains.any(chain => chain.permits(treaty, tear))
}

pub fn Board.legal_tears(self, treaty: Treaty) -> List<Tear> {
  claim every tear: Tear { result.has(tear) == @is_legal(treaty, tear) }
  claim runs_left_to_right(result)

  @chains.flat_map(chain => chain.legal_tears(treaty))
}

// Whether two dolls are in the same chain. A doll is joined to itself until it's torn out.
pub spec fn Board.joins(self, a: Int, b: Int) -> Bool {
  any chain in @chains {
    chain.first <= a <= chain.last and chain.first <= b <= chain.last
  }
}

// Whether any dolls that are joined here were joined on `earlier`. So none has come back, either.
pub spec fn Board.rejoins_nothing(self, earlier: Board) -> Bool {
  every a: Doll {
    every b: Doll {
      if @joins(a, b) { earlier.joins(a, b) }
    }
  }
}

pub fn Board.after(self, tear: Tear) -> Board {
  require @covers(tear)
  claim never panics

  // Two dolls are joined only if they were before, and they stay so unless the tear parts them.
  claim every a: Doll {
    every b: Doll {
      result.joins(a, b) == (@joins(a, b) and (max(a, b) < tear.first or tear.last < min(a, b)))
    }
  }

  // So the list can't grow without limit.
  prove every i in 0..@chains.size { i < @chains[i].first }
  at = @chains.find_where(chain => chain.covers(tear)) else panic("a chain covers the tear")
  Board { chains: @chains[..at] + @chains[at].pieces(tear) + @chains[at + 1..] }
}
