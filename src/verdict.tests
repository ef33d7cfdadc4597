import ./treaty { Clause, Treaty }

test "every chain has its value, however many there are" {
  var game = Game([1, 2, 3, 4, 5, 6, 7, 8, 9])
  nim = Treaty(List.filled_by(9, i => Clause { place: :end, size: i + 1 }))
  game.play(:drafter, :draft(nim))
  verdict = of(game) else panic("the treaty is drafted")
  expect verdict.chain_values == [1, 2, 3, 4, 5, 6, 7, 8, 9] and verdict.total == 1
}
