// A perfect player, who knows only what the server has shown. It checks the program by sharing no
// code with it.
import ./games { xor }

pub type Expert { pub readonly treaty: Text, chains: List<(Int, Int)>, values: List<Int> }

pub fn Expert.new(scene: Str) -> Expert {
  treaty = scene.lines().first_where(line => line.starts_with("Treaty")) else panic("no treaty")
  var expert = Expert { treaty, chains: [], values: [] }, dealt = 0
  for heads in scene.words().filter(word => word.starts_with("_o_")) {
    expert.chains.push((dealt + 1, dealt + heads.count("o")))
    dealt += heads.count("o")
  }

  for size in 0..=11 {
    left = expert.tears_of(1, size)
      .map(((first, last)) => expert.values[first - 1] ^ expert.values[size - last])
    var value = 0
    while left.has(value) { value += 1 }

    expert.values.push(value)
  }

  expert
}

fn Expert.tears_of(self, from: Int, to: Int) -> List<(Int, Int)> {
  var tears = List<(Int, Int)>()
  for first in from..=to {
    for last in first..=min(to, first + 3) {
      place = if first == from or last == to { "end" } else { "middle" }
      if @treaty.split(';')
          .any(terms => terms.contains(place) and terms.contains("{last - first + 1}")) {
        tears.push((first, last))
      }
    }
  }

  tears
}

pub fn Expert.after(self, first: Int, last: Int) -> Expert {
  var chains = List<(Int, Int)>()
  for (from, to) in @chains {
    if from < first { chains.push((from, min(to, first - 1))) }
    if last < to { chains.push((max(from, last + 1), to)) }
  }

  Expert { ..copy self, chains }
}

pub fn Expert.is_winning(self) -> Bool {
  xor(@chains.map(((from, to)) => @values[to - from + 1])) != 0
}

pub fn Expert.winning_tear(self) -> (Int, Int) {
  tears = @chains.flat_map(((from, to)) => @tears_of(from, to))
  tears.first_where(((first, last)) => not @after(first, last).is_winning())
    else panic("no tear wins")
}
