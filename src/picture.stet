// Draws the chains in ASCII, with each doll's number below it.
import ./board { Board, Chain }
import ./treaty { max_chain_size }

const doll_width = 4

// Chains stand side by side with a doll's width between them, in as many rows as they need.
pub fn draw(board: Board) -> Text {
  var rows = List<List<Chain>>()
  for chain in board.chains {
    if edit rows.last() is some(row)
        and row.sum(each => each.size() + 1) + chain.size() <= max_chain_size {
      row.push(chain)
    } else {
      rows.push([chain])
    }
  }

  rows.map(row => draw_row(row)).join("\n")
}

fn draw_row(chains: [Chain]) -> Text {
  heads = line(chains, (chain, doll) => if doll == chain.last { "_o_" } else { "_o__" })
  dresses = line(chains, (_, _) => `/_\`)
  numbers = line(chains, (_, doll) => "{doll}".pad_start(2))
  heads + dresses + numbers
}

fn line(chains: [Chain], draw_doll: fn(Chain, Int) -> Text) -> Text {
  var text = ""
  for chain in chains {
    for doll in chain.first..=chain.last { text.add(draw_doll(chain, doll).pad_end(doll_width)) }
    text.add(" ".repeat(doll_width))
  }

  "{text.trim_end()}\n"
}
