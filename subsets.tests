import random
import ./tests/helpers {
  Clients, Minimum, Weights, describe_fleet, fleet_of, in_one_zone, weighing,
}

test "servers are laid out by name, leaving out those of weight 0" {
  servers = [Server { name: "c", weight: 3 }, Server { name: "b", weight: 0 }, Server { name: "a" }]
  ring = Ring(servers, clients: 5, minimum: 1)
  expect ring.servers == [Server { name: "a", weight: 1 }, Server { name: "c", weight: 3 }]
  expect ring.total_weight == 4
  expect ring.stretches
    == [Stretch { from: 0, to: 5, slot: 4 }, Stretch { from: 5, to: 20, slot: 4 }]
}

// Clients that ordered these differently, as two versions of the package might, would unbalance the
// load.
const names_in_byte_order: List<Text> = [
  "",
  " a",
  "A",
  "Z",
  "a",
  "a\u{0}",
  "a ",
  "e\u{301}",  // An "e" and an accent, which looks just like U+E9.
  "s02",
  "s10",
  "s2",
  "server.example.com:443",  // These two only differ near the end.
  "server.example.com:80",
  "z",
  "\u{c9}",
  "\u{e9}",
  "\u{ff5e}",
  "\u{1f600}",  // In UTF-16, this would come before U+FF5E.
]

test "names are compared byte by byte" (seed: Int) {
  names = names_in_byte_order
  var servers = names.map(name => Server { name }), rng = random.new(seed)
  rng.shuffle(edit servers)

  // With as many clients as servers, each client gets the server at its position.
  ring = Ring(servers, clients: names.size, minimum: 1)
  for position, name in names {
    subset = ring.subset(position)
    expect subset.servers() == [name]
    for other in names { expect (subset.parts_of(other) > 0) == (other == name) }
    expect subset.changes_from(names).close == names.filter(other => other != name)
  }

  everything = Ring(servers, clients: 1, minimum: 1).subset(0)
  expect everything.servers() == names
  expect everything.changes_from([]).open == names
}

test "the order of the list makes no difference" (weights: [u8; 8], clients: u8, seed: Int) {
  servers = weighing([1] + weights.map(weight => Int(weight)))
  var shuffled = copy servers, rng = random.new(seed)
  rng.shuffle(edit shuffled)
  expect Ring(shuffled, Int(clients) + 1, 3) == Ring(servers, Int(clients) + 1, 3)
}

test "the circle can be as long as the largest Int, and no longer" {
  most = Int.max_value()
  expect Ring(weighing([most - 1, 1]), clients: 1, minimum: 1).total_weight == most
  expect Ring(weighing([3, 4]), clients: most / 7, minimum: 1).stretches[1].to == most
  expect Ring(weighing([most, 1]), clients: 1, minimum: 1) fails :too_large
  expect Ring(weighing([3, 4]), clients: most / 7 + 1, minimum: 1) fails :too_large
}

fn width_for(weights: [Int], clients: Int, minimum: Int) -> Int {
  Ring(weighing(weights), clients, minimum).width
}

test width_for {
  [1, 1, 1, 1], 4, 0   => 1
  [1, 1, 1, 1], 4, 2   => 2
  [1, 1, 1, 1], 2, 2   => 1
  [1, 1, 1, 1], 100, 2 => 26  // An arc that ends just where a server starts hasn't reached it.
  [7, 1, 1, 1], 10, 2  => 8   // An arc has to get past the heavy server.
  [1, 1, 0, 1], 3, 99  => 3
}

fn shares_for(weights: [Int], clients: Int, minimum: Int) -> List<Text> {
  describe_fleet(Ring(weighing(weights), clients, minimum))
}

test shares_for {
  [1, 1, 1], 2, 2 => ["a 2, b 1, of 3", "b 1, c 2, of 3"]
  [1, 1, 1], 3, 2 => ["a 3, b 3, of 6", "b 3, c 3, of 6", "a 3, c 3, of 6"]
  [5, 0, 2], 1, 1 => ["a 5, c 2, of 7"]
  // The second and third clients' arcs leave "a", and come around to it again.
  [3, 1], 4, 2    => ["a 12, b 4, of 16", "a 12, b 4, of 16", "a 12, b 4, of 16", "a 12, b 4, of 16"]
}

// Checks the spec's three promises for a whole fleet, without using the ring's own numbers.
fn expect_promises(weights: [Int], clients: Int, minimum: Int) {
  servers = weighing(weights)
  fleet = fleet_of(Ring(servers, clients, minimum))
  whole = fleet[0].total_parts
  for subset in fleet {
    expect subset.total_parts == whole and subset.shares.sum(share => share.parts) == whole
    expect Set.of(subset.servers()).size >= min(minimum, weights.count(weight => weight > 0))
  }

  for server in servers {
    var combined: i128 = 0
    for subset in fleet { combined += subset.parts_of(server.name) }
    expect combined * weights.sum() == i128(server.weight) * clients * whole
  }
}

test "the promises hold in every small fleet" {
  for a in 0..4 {
    for b in 0..4 {
      for c in 1..4 {
        for clients in 1..8 {
          for minimum in 0..6 { expect_promises([a, b, c, 1], clients, minimum) }
        }
      }
    }
  }
}

test "the promises hold for very uneven weights" (drawn: [u32; 6], clients: u8, minimum: Minimum) {
  expect_promises(drawn.map(weight => Int(weight)) + [1], Int(clients) + 1, minimum)
}

// Returns how many clients have each number of servers.
fn subset_sizes(servers: [Server], clients: Int, minimum: Int) -> Map<Int, Int> {
  ring = Ring(servers, clients, minimum)
  var sizes = Map<Int, Int>()
  for position in 0..clients { sizes.increment(ring.subset(position).shares.size) }
  sizes
}

test "one heavy server widens the subsets by as much as README.md says" {
  var servers = List.filled_by(1000, i => Server { name: "s{i}" })
  expect subset_sizes(servers, clients: 1000, minimum: 10) == Map.of_pairs([(10, 1000)])

  servers[0].weight = 100
  sizes = subset_sizes(servers, clients: 1000, minimum: 10)
  expect sizes.keys().min() == 10 and sizes.keys().max() == 110
  expect sizes[110] > 500
}

test "a server counts toward the minimum with as small a share as README.md says" {
  subset = Ring(weighing([1, 1, 1, 1]), clients: 5000, minimum: 2).subset(0)
  expect subset.shares == [Share { server: "a", parts: 5000 }, Share { server: "b", parts: 4 }]
}

test "with equal weights, the proved limit on connections can be reached" {
  // That's the minimum of 2, plus 4 servers for 5 clients rounded up.
  expect subset_sizes(weighing([1, 1, 1, 1]), clients: 5, minimum: 2).keys().max() == 3
}

test "nothing overflows on the longest circle" {
  most = Int.max_value()
  expect_promises([most - 1, 1], clients: 1, minimum: 2)
  expect_promises([1, most / 2 - 2, 1], clients: 2, minimum: each(0..4))

  ring = Ring(weighing([3, 4]), clients: most / 7, minimum: 2)
  subset = ring.subset(each(0, most / 14, most / 7 - 1))
  expect subset.servers() == ["a", "b"]
  expect subset.parts_of("a") + subset.parts_of("b") == subset.total_parts
  expect Ring(weighing([1]), clients: most, minimum: 1).subset(most - 1).parts_of("a") == 1
}

test "a server's parts are found in subsets of every size up to twice what's scanned" {
  for size in 1..=2 * most_to_scan {
    servers = List.filled_by(size, i => Server { name: "s{i}", weight: i + 1 })
    subset = Ring(servers, clients: 1, minimum: 1).subset(0)
    for server in servers {
      expect subset.parts_of(server.name) == server.weight
      expect subset.parts_of("{server.name}?") == 0
    }

    expect subset.parts_of("") == 0 and subset.parts_of("t") == 0
  }
}

test "each server is at as many parts as it has" (
  drawn: Weights,
  clients: Clients,
  minimum: Minimum,
) {
  ring = Ring(in_one_zone(drawn), clients, minimum)
  for position in 0..clients {
    subset = ring.subset(position)
    var tally = Map<Text, Int>()
    for part in 0..subset.total_parts { tally.increment(subset.server_at(part)) }
    expect tally == Map.of(subset.shares, share => (share.server, share.parts))
  }
}

// Picks with the random number that's spread to `point`.
fn picked(weights: [Int], point: u64) -> Text {
  Ring(weighing(weights), clients: 1, minimum: 1).subset(0).pick(point *% step_back)
}

test picked {
  [1, 0, 3], 0                                    => "a"
  [1, 0, 3], 0x3fff_ffff_ffff_ffff                => "a"
  [1, 0, 3], 0x4000_0000_0000_0000                => "c"
  [1, 0, 3], 0xffff_ffff_ffff_ffff                => "c"
  // Even one part in 2^63 can be picked.
  [Int.max_value() - 1, 1], 0xffff_ffff_ffff_fffd => "a"
  [Int.max_value() - 1, 1], 0xffff_ffff_ffff_fffe => "b"
}

test "evenly spread random numbers load the servers by weight" {
  weights = [3, 1, 0, 2, 2]
  ring = Ring(weighing(weights), clients: 4, minimum: 2)
  var requests = Map<Text, Int>()
  for position in 0..4 {
    subset = ring.subset(position)
    for step in 0..256 { requests.increment(subset.pick(u64(step) << 56)) }
  }

  expect requests == Map.of_pairs([("a", 384), ("b", 128), ("d", 256), ("e", 256)])
}

test "32-bit and 63-bit random numbers reach every server" {
  ring = Ring(List.filled_by(100, i => Server { name: "s{i}" }), clients: 10, minimum: 10)
  limit = each(1 << 32, Int.max_value())
  var rng = random.new(1), used = Set<Text>()
  for position in 0..10 {
    subset = ring.subset(position)
    for _ in 0..500 { used.add(subset.pick(u64(rng.below(limit)))) }
  }

  expect used.size == 100
}

type Bits = Int where 12 <= it <= 63

test "with 12 to 63 random bits, no server is off by more than 5% of all the picks" (
  drawn: Weights,
  clients: Clients,
  minimum: Minimum,
  bits: Bits,
  start: u64,
  seed: Int,
) {
  subset = Ring(in_one_zone(drawn), clients, minimum).subset(clients / 2)
  var rng = random.new(seed), requests = Map<Text, Int>()

  // The range has from 2^bits up to twice as many numbers.
  size = (u64(1) << bits) + (rng.next() >> (64 - bits))
  for _ in 0..5000 {
    requests.increment(subset.pick(start +% rng.next().mul_high(size)))
  }

  // A fair count is this far out, which is 7 standard deviations, less than once in 10^10 times.
  for share in subset.shares {
    expected = 5000 * share.parts / subset.total_parts
    expect ((requests.get(share.server) else 0) - expected).abs() <= 250
  }
}

// Picks with each of `size` numbers in a row, and returns how many of them give the server.
fn times_picked(subset: Subset, server: Str, size: Int, start: u64 = 0) -> Int {
  var times = 0
  for number in 0..size {
    if subset.pick(start +% u64(number)) == server { times += 1 }
  }

  times
}

fn picks_of_one_in_a_million(name: Str, bits: Int) -> Int {
  servers = [
    Server { name },
    Server { name: "main1", weight: 500_000 },
    Server { name: "prod2", weight: 499_999 },
  ]

  times_picked(Ring(servers, clients: 1, minimum: 3).subset(0), name, size: 1 << bits)
}

// Its share of 15 bits is 0.03 picks, and of 24 bits 16.8.
test picks_of_one_in_a_million {
  "canary", 15 => 1
  "canary", 24 => 18
  "new", 15    => 0
  "new", 24    => 17
}

type Uneven = Int where 1 <= it <= 150

test "each server is within 5% of its share if the range times the smallest fraction is 200" (
  drawn: [Uneven; 3],
  start: u64,
) {
  subset = Ring(weighing(drawn.map(weight => Int(weight))), clients: 1, minimum: 1).subset(0)
  fewest_parts = subset.shares.map(share => share.parts).min() else panic("a subset has a share")
  size = (200 * subset.total_parts).ceil_div(fewest_parts)
  for share in subset.shares {
    owed = size * share.parts
    got = times_picked(subset, share.server, size, start) * subset.total_parts
    expect (got - owed).abs() * 20 <= owed
  }
}

test "a resize opens and closes only what differs" {
  before = Ring(weighing([1, 1, 1, 1]), clients: 4, minimum: 2).subset(2)
  after = Ring(weighing([1, 1, 1, 1, 1, 1]), clients: 4, minimum: 2).subset(2)
  expect before.servers() == ["c", "d"]
  expect after.changes_from(before.servers()) == Changes { open: ["e"], close: ["c"] }
}

test "a new fraction needs no new connection" {
  before = Ring(weighing([1, 1]), clients: 1, minimum: 2).subset(0)
  after = Ring(weighing([1, 9]), clients: 1, minimum: 2).subset(0)
  expect after.changes_from(before.servers()) == Changes { open: [], close: [] }
}

test "the connections may be none, unsorted, repeated or to servers that have gone" {
  subset = Ring(weighing([1, 0, 1]), clients: 1, minimum: 2).subset(0)
  expect subset.changes_from([]) == Changes { open: ["a", "c"], close: [] }
  expect subset.changes_from(["z", "c", "b", "z", "c"])
    == Changes { open: ["a"], close: ["z", "b"] }
}

// Returns how many of 1,000 clients' 10,000 connections are closed when more clients join.
fn closed_by_joining(joining: Int) -> Int {
  servers = List.filled_by(1000, i => Server { name: "s{i}" })
  before = Ring(servers, clients: 1000, minimum: 10)
  after = Ring(servers, clients: 1000 + joining, minimum: 10)
  var closed = 0
  for position in 0..1000 {
    closed += after.subset(position).changes_from(before.subset(position).servers()).close.size
  }

  closed
}

test "a resize replaces as many connections as README.md says" {
  expect 9400 < closed_by_joining(100) < 9600
}

test "following the changes tracks any run of resizes" (fleets: List<(Weights, Clients, Minimum)>) {
  var connected = Set<Text>()
  for (drawn, clients, minimum) in fleets {
    subset = Ring(in_one_zone(drawn), clients, minimum).subset(clients / 2)
    changes = subset.changes_from(connected.keys())
    for name in changes.open { expect connected.add(name) }
    for name in changes.close { expect connected.swap_remove(name) }
    expect connected == Set.of(subset.servers())
  }
}
