// Servers are put in order by their names' bytes, whatever order they're listed in.
import random
import subsets { Ring, Server }
import ./helpers { weighing }

// Clients that ordered these differently, as two versions of the package might, would unbalance the
// load.
const names_in_byte_order: List<Text> = [
  "",
  " a",
  "A",
  "Z",
  "a",
  "a\u{0}",
  "a ",
  "e\u{301}",  // An "e" and an accent, which looks just like U+E9.
  "s02",
  "s10",
  "s2",
  "server.example.com:443",  // These two only differ near the end.
  "server.example.com:80",
  "z",
  "\u{c9}",
  "\u{e9}",
  "\u{ff5e}",
  "\u{1f600}",  // In UTF-16, this would come before U+FF5E.
]

test "names are compared byte by byte" (seed: Int) {
  names = names_in_byte_order
  var servers = names.map(name => Server { name }), rng = random.new(seed)
  rng.shuffle(edit servers)

  // With as many clients as servers, each client gets the server at its position.
  ring = Ring(servers, clients: names.size, minimum: 1)
  for position, name in names {
    subset = ring.subset(position)
    expect subset.servers() == [name]
    for other in names { expect (subset.parts_of(other) > 0) == (other == name) }
    expect subset.changes_from(names).close == names.filter(other => other != name)
  }

  everything = Ring(servers, clients: 1, minimum: 1).subset(0)
  expect everything.servers() == names
  expect everything.changes_from([]).open == names
}

test "the order of the list makes no difference" (weights: [u8; 8], clients: u8, seed: Int) {
  servers = weighing([1] + weights.map(weight => Int(weight)))
  var shuffled = copy servers, rng = random.new(seed)
  rng.shuffle(edit shuffled)
  expect Ring(shuffled, Int(clients) + 1, 3) == Ring(servers, Int(clients) + 1, 3)
}
