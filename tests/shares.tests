// How wide the arcs are in one zone, and the shares that they give.
import subsets { Ring, Server, Share }
import ./helpers { Minimum, describe_fleet, fleet_of, weighing }

fn width_for(weights: [Int], clients: Int, minimum: Int) -> Int {
  Ring(weighing(weights), clients, minimum).width
}

test width_for {
  [1, 1, 1, 1], 4, 0   => 1
  [1, 1, 1, 1], 4, 2   => 2
  [1, 1, 1, 1], 2, 2   => 1
  [1, 1, 1, 1], 100, 2 => 26  // An arc that ends just where a server starts hasn't reached it.
  [7, 1, 1, 1], 10, 2  => 8   // An arc has to get past the heavy server.
  [1, 1, 0, 1], 3, 99  => 3
}

fn shares_for(weights: [Int], clients: Int, minimum: Int) -> List<Text> {
  describe_fleet(Ring(weighing(weights), clients, minimum))
}

test shares_for {
  [1, 1, 1], 2, 2 => ["a 2, b 1, of 3", "b 1, c 2, of 3"]
  [1, 1, 1], 3, 2 => ["a 3, b 3, of 6", "b 3, c 3, of 6", "a 3, c 3, of 6"]
  [5, 0, 2], 1, 1 => ["a 5, c 2, of 7"]
  // The second and third clients' arcs leave "a", and come around to it again.
  [3, 1], 4, 2    => ["a 12, b 4, of 16", "a 12, b 4, of 16", "a 12, b 4, of 16", "a 12, b 4, of 16"]
}

// Checks the spec's three promises for a whole fleet, without using the ring's own numbers.
fn expect_promises(weights: [Int], clients: Int, minimum: Int) {
  servers = weighing(weights)
  fleet = fleet_of(Ring(servers, clients, minimum))
  whole = fleet[0].total_parts
  for subset in fleet {
    expect subset.total_parts == whole and subset.shares.sum(share => share.parts) == whole
    expect Set.of(subset.servers()).size >= min(minimum, weights.count(weight => weight > 0))
  }

  for server in servers {
    var combined: i128 = 0
    for subset in fleet { combined += subset.parts_of(server.name) }
    expect combined * weights.sum() == i128(server.weight) * clients * whole
  }
}

test "the promises hold in every small fleet" {
  for a in 0..4 {
    for b in 0..4 {
      for c in 1..4 {
        for clients in 1..8 {
          for minimum in 0..6 { expect_promises([a, b, c, 1], clients, minimum) }
        }
      }
    }
  }
}

test "the promises hold for very uneven weights" (drawn: [u32; 6], clients: u8, minimum: Minimum) {
  expect_promises(drawn.map(weight => Int(weight)) + [1], Int(clients) + 1, minimum)
}

test "nothing overflows on the longest circle" {
  most = Int.max_value()
  expect_promises([most - 1, 1], clients: 1, minimum: 2)
  expect_promises([1, most / 2 - 2, 1], clients: 2, minimum: each(0..4))

  ring = Ring(weighing([3, 4]), clients: most / 7, minimum: 2)
  subset = ring.subset(each(0, most / 14, most / 7 - 1))
  expect subset.servers() == ["a", "b"]
  expect subset.parts_of("a") + subset.parts_of("b") == subset.total_parts
  expect Ring(weighing([1]), clients: most, minimum: 1).subset(most - 1).parts_of("a") == 1
}

// Returns how many clients have each number of servers.
fn subset_sizes(servers: [Server], clients: Int, minimum: Int) -> Map<Int, Int> {
  ring = Ring(servers, clients, minimum)
  var sizes = Map<Int, Int>()
  for position in 0..clients { sizes.increment(ring.subset(position).shares.size) }
  sizes
}

test "one heavy server widens the subsets by as much as README.md says" {
  var servers = List.filled_by(1000, i => Server { name: "s{i}" })
  expect subset_sizes(servers, clients: 1000, minimum: 10) == Map.of_pairs([(10, 1000)])

  servers[0].weight = 100
  sizes = subset_sizes(servers, clients: 1000, minimum: 10)
  expect sizes.keys().min() == 10 and sizes.keys().max() == 110
  expect sizes[110] > 500
}

test "a server counts toward the minimum with as small a share as README.md says" {
  subset = Ring(weighing([1, 1, 1, 1]), clients: 5000, minimum: 2).subset(0)
  expect subset.shares == [Share { server: "a", parts: 5000 }, Share { server: "b", parts: 4 }]
}

test "with equal weights, the proved limit on connections can be reached" {
  // That's the minimum of 2, plus 4 servers for 5 clients rounded up.
  expect subset_sizes(weighing([1, 1, 1, 1]), clients: 5, minimum: 2).keys().max() == 3
}
