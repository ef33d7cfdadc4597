import random
import ./name { Name }

fn numbered(number: Int) -> Name { Name.of("host-{number}") else panic("that's a name") }

fn depth(tree: Tree) -> Int {
  node = tree else return 0
  1 + max(depth(node.left), depth(node.right))
}

test "the duels listed are the first 50 of a plain sorted list, whatever comes and goes" (
  seed: u64,
) {
  var rng = random.new(seed), directory = Directory(), plain = List<Listed>()
  for _ in 0..400 {
    host = numbered(rng.below(150))
    if plain.find_where(duel => duel.host == host) is some(at) {
      directory.remove(plain.remove(at))
    } else {
      duel = Listed { host, guest: if rng.below(2) == 0 { none } else { :person("bob") } }
      directory.add(duel)
      plain.push(duel)
    }

    by_host = plain.sorted_by(duel => duel.host[..])
    all = by_host.filter(duel => duel.guest is none)
      + by_host.filter(duel => duel.guest is not none)
    expect directory.listed.value == all.first_items(50)
  }
}

test "hosts who come in order don't make the tree deep" {
  var directory = Directory()
  for number in 10_000..20_000 {
    directory.add(Listed { host: numbered(number), guest: none })
  }

  expect depth(directory.root) < 60
}
