// What the scripts know of games. None of it comes from the program that they check.

pub const largest_deal = List.filled(9, "20").join(" ")

// A treaty that permits each of these sizes at every place.
pub fn treaty_of(sizes: [Int]) -> Text {
  listed = sizes.map(size => "{size}").join(" ")
  "end {listed} middle {listed} whole {listed}"
}

pub const widest_treaty = treaty_of(List.filled_by(20, i => i + 1))

// An order for tearing the largest deal a doll at a time. Tearing the even dolls first leaves as
// many chains as there can be.
pub const evens_first = List.filled_by(90, i => 2 * i + 2) + List.filled_by(90, i => 2 * i + 1)

pub fn xor(values: [Int]) -> Int {
  var total = 0
  for value in values { total ^= value }

  total
}
