import ./board { Deal, Tear }

test "dolls hold hands within a chain, and keep their numbers" {
  expect draw(Board([5, 6]).after(Tear { first: 4, last: 4 })).lines() == [
    `_o___o___o_     _o_     _o___o___o___o___o___o_`,
    `/_\ /_\ /_\     /_\     /_\ /_\ /_\ /_\ /_\ /_\`,
    ` 1   2   3       5       6   7   8   9  10  11`,
  ]
}

test "every doll is drawn once, within 80 columns" (deal: Deal) {
  picture = draw(Board(deal))
  expect picture.lines().all(each => each.size < 80)
  expect picture.words().filter_map(word => word.to_int()) == List.filled_by(deal.sum(), i => i + 1)
}
