import random
import ./tests/helpers { Minimum, describe_fleet, fleet_of, weighing }

test "servers are laid out by name, leaving out those of weight 0" {
  servers = [Server { name: "c", weight: 3 }, Server { name: "b", weight: 0 }, Server { name: "a" }]
  ring = Ring(servers, clients: 5, minimum: 1)
  expect ring.servers == [Server { name: "a", weight: 1 }, Server { name: "c", weight: 3 }]
  expect ring.total_weight == 4
  expect ring.stretches
    == [Stretch { from: 0, to: 5, slot: 4 }, Stretch { from: 5, to: 20, slot: 4 }]
}

// Clients that ordered these differently, as two versions of the package might, would unbalance the
// load.
const names_in_byte_order: List<Text> = [
  "",
  " a",
  "A",
  "Z",
  "a",
  "a\u{0}",
  "a ",
  "e\u{301}",  // An "e" and an accent, which looks just like U+E9.
  "s02",
  "s10",
  "s2",
  "server.example.com:443",  // These two only differ near the end.
  "server.example.com:80",
  "z",
  "\u{c9}",
  "\u{e9}",
  "\u{ff5e}",
  "\u{1f600}",  // In UTF-16, this would come before U+FF5E.
]

test "names are compared byte by byte" (seed: Int) {
  names = names_in_byte_order
  var servers = names.map(name => Server { name }), rng = random.new(seed)
  rng.shuffle(edit servers)

  // With as many clients as servers, each client gets the server at its position.
  ring = Ring(servers, clients: names.size, minimum: 1)
  for position, name in names {
    subset = ring.subset(position)
    expect subset.servers() == [name]
    for other in names { expect (subset.parts_of(other) > 0) == (other == name) }
    expect subset.changes_from(names).close == names.filter(other => other != name)
  }

  everything = Ring(servers, clients: 1, minimum: 1).subset(0)
  expect everything.servers() == names
  expect everything.changes_from([]).open == names
}

test "the order of the list makes no difference" (weights: [u8; 8], clients: u8, seed: Int) {
  servers = weighing([1] + weights.map(weight => Int(weight)))
  var shuffled = copy servers, rng = random.new(seed)
  rng.shuffle(edit shuffled)
  expect Ring(shuffled, Int(clients) + 1, 3) == Ring(servers, Int(clients) + 1, 3)
}

test "the circle can be as long as the largest Int, and no longer" {
  most = Int.max_value()
  expect Ring(weighing([most - 1, 1]), clients: 1, minimum: 1).total_weight == most
  expect Ring(weighing([3, 4]), clients: most / 7, minimum: 1).stretches[1].to == most
  expect Ring(weighing([most, 1]), clients: 1, minimum: 1) fails :too_large
  expect Ring(weighing([3, 4]), clients: most / 7 + 1, minimum: 1) fails :too_large
}

fn width_for(weights: [Int], clients: Int, minimum: Int) -> Int {
  Ring(weighing(weights), clients, minimum).width
}

test width_for {
  [1, 1, 1, 1], 4, 0   => 1
  [1, 1, 1, 1], 4, 2   => 2
  [1, 1, 1, 1], 2, 2   => 1
  [1, 1, 1, 1], 100, 2 => 26  // An arc that ends just where a server starts hasn't reached it.
  [7, 1, 1, 1], 10, 2  => 8   // An arc has to get past the heavy server.
  [1, 1, 0, 1], 3, 99  => 3
}

fn shares_for(weights: [Int], clients: Int, minimum: Int) -> List<Text> {
  describe_fleet(Ring(weighing(weights), clients, minimum))
}

test shares_for {
  [1, 1, 1], 2, 2 => ["a 2, b 1, of 3", "b 1, c 2, of 3"]
  [1, 1, 1], 3, 2 => ["a 3, b 3, of 6", "b 3, c 3, of 6", "a 3, c 3, of 6"]
  [5, 0, 2], 1, 1 => ["a 5, c 2, of 7"]
  // The second and third clients' arcs leave "a", and come around to it again.
  [3, 1], 4, 2    => ["a 12, b 4, of 16", "a 12, b 4, of 16", "a 12, b 4, of 16", "a 12, b 4, of 16"]
}

// Checks the spec's three promises for a whole fleet, without using the ring's own numbers.
fn expect_promises(weights: [Int], clients: Int, minimum: Int) {
  servers = weighing(weights)
  fleet = fleet_of(Ring(servers, clients, minimum))
  whole = fleet[0].total_parts
  for subset in fleet {
    expect subset.total_parts == whole and subset.shares.sum(share => share.parts) == whole
    expect Set.of(subset.servers()).size >= min(minimum, weights.count(weight => weight > 0))
  }

  for server in servers {
    var combined: i128 = 0
    for subset in fleet { combined += subset.parts_of(server.name) }
    expect combined * weights.sum() == i128(server.weight) * clients * whole
  }
}

test "the promises hold in every small fleet" {
  for a in 0..4 {
    for b in 0..4 {
      for c in 1..4 {
        for clients in 1..8 {
          for minimum in 0..6 { expect_promises([a, b, c, 1], clients, minimum) }
        }
      }
    }
  }
}

test "the promises hold for very uneven weights" (drawn: [u32; 6], clients: u8, minimum: Minimum) {
  expect_promises(drawn.map(weight => Int(weight)) + [1], Int(clients) + 1, minimum)
}

// Returns how many clients have each number of servers.
fn subset_sizes(servers: [Server], clients: Int, minimum: Int) -> Map<Int, Int> {
  ring = Ring(servers, clients, minimum)
  var sizes = Map<Int, Int>()
  for position in 0..clients { sizes.increment(ring.subset(position).shares.size) }
  sizes
}

test "one heavy server widens the subsets by as much as README.md says" {
  var servers = List.filled_by(1000, i => Server { name: "s{i}" })
  expect subset_sizes(servers, clients: 1000, minimum: 10) == Map.of_pairs([(10, 1000)])

  servers[0].weight = 100
  sizes = subset_sizes(servers, clients: 1000, minimum: 10)
  expect sizes.keys().min() == 10 and sizes.keys().max() == 110
  expect sizes[110] > 500
}

test "a server counts toward the minimum with as small a share as README.md says" {
  subset = Ring(weighing([1, 1, 1, 1]), clients: 5000, minimum: 2).subset(0)
  expect subset.shares == [Share { server: "a", parts: 5000 }, Share { server: "b", parts: 4 }]
}

test "with equal weights, the proved limit on connections can be reached" {
  // That's the minimum of 2, plus 4 servers for 5 clients rounded up.
  expect subset_sizes(weighing([1, 1, 1, 1]), clients: 5, minimum: 2).keys().max() == 3
}

test "nothing overflows on the longest circle" {
  most = Int.max_value()
  expect_promises([most - 1, 1], clients: 1, minimum: 2)
  expect_promises([1, most / 2 - 2, 1], clients: 2, minimum: each(0..4))

  ring = Ring(weighing([3, 4]), clients: most / 7, minimum: 2)
  subset = ring.subset(each(0, most / 14, most / 7 - 1))
  expect subset.servers() == ["a", "b"]
  expect subset.parts_of("a") + subset.parts_of("b") == subset.total_parts
  expect Ring(weighing([1]), clients: most, minimum: 1).subset(most - 1).parts_of("a") == 1
}

test "a server's parts are found in subsets of every size up to twice what's scanned" {
  for size in 1..=2 * most_to_scan {
    servers = List.filled_by(size, i => Server { name: "s{i}", weight: i + 1 })
    subset = Ring(servers, clients: 1, minimum: 1).subset(0)
    for server in servers {
      expect subset.parts_of(server.name) == server.weight
      expect subset.parts_of("{server.name}?") == 0
    }

    expect subset.parts_of("") == 0 and subset.parts_of("t") == 0
  }
}

// Picks with the random number that's spread to `point`.
fn picked(weights: [Int], point: u64) -> Text {
  Ring(weighing(weights), clients: 1, minimum: 1).subset(0).pick(point *% step_back)
}

test picked {
  [1, 0, 3], 0                                    => "a"
  [1, 0, 3], 0x3fff_ffff_ffff_ffff                => "a"
  [1, 0, 3], 0x4000_0000_0000_0000                => "c"
  [1, 0, 3], 0xffff_ffff_ffff_ffff                => "c"
  // Even one part in 2^63 can be picked.
  [Int.max_value() - 1, 1], 0xffff_ffff_ffff_fffd => "a"
  [Int.max_value() - 1, 1], 0xffff_ffff_ffff_fffe => "b"
}
