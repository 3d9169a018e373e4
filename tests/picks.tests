// Picking a server for each request.
import random
import subsets { Ring, Server, Subset }
import ./helpers { Clients, Minimum, Weights, fourth_client, in_one_zone, weighing }

test "each server is at as many parts as it has" (
  drawn: Weights,
  clients: Clients,
  minimum: Minimum,
) {
  ring = Ring(in_one_zone(drawn), clients, minimum)
  for position in 0..clients {
    subset = ring.subset(position)
    var tally = Map<Text, Int>()
    for part in 0..subset.total_parts { tally.increment(subset.server_at(part)) }
    expect tally == Map.of(subset.shares, share => (share.server, share.parts))
  }
}

test "a number always gives the same pick, before an outage and after" {
  numbers: List<u64> = [0, 1, 2, 3, 4, 5, u64.max_value()]
  original = fourth_client()
  expect numbers.map(number => "{original.pick(number)}")
    == ["ash", "cedar", "ash", "elm", "cedar", "ash", "birch"]

  rest = original.without(["west"])
  expect numbers.map(number => "{rest.pick(number)}")
    == ["ash", "cedar", "ash", "cedar", "cedar", "ash", "ash"]
}

test "evenly spread random numbers load the servers by weight" {
  weights = [3, 1, 0, 2, 2]
  ring = Ring(weighing(weights), clients: 4, minimum: 2)
  var requests = Map<Text, Int>()
  for position in 0..4 {
    subset = ring.subset(position)
    for step in 0..256 { requests.increment(subset.pick(u64(step) << 56)) }
  }

  expect requests == Map.of_pairs([("a", 384), ("b", 128), ("d", 256), ("e", 256)])
}

test "32-bit and 63-bit random numbers reach every server" {
  ring = Ring(List.filled_by(100, i => Server { name: "s{i}" }), clients: 10, minimum: 10)
  limit = each(1 << 32, Int.max_value())
  var rng = random.new(1), used = Set<Text>()
  for position in 0..10 {
    subset = ring.subset(position)
    for _ in 0..500 { used.add(subset.pick(u64(rng.below(limit)))) }
  }

  expect used.size == 100
}

type Bits = Int where 12 <= it <= 63

test "with 12 to 63 random bits, no server is off by more than 5% of all the picks" (
  drawn: Weights,
  clients: Clients,
  minimum: Minimum,
  bits: Bits,
  start: u64,
  seed: Int,
) {
  subset = Ring(in_one_zone(drawn), clients, minimum).subset(clients / 2)
  var rng = random.new(seed), requests = Map<Text, Int>()

  // The range has from 2^bits up to twice as many numbers.
  size = (u64(1) << bits) + (rng.next() >> (64 - bits))
  for _ in 0..5000 {
    requests.increment(subset.pick(start +% rng.next().mul_high(size)))
  }

  // A fair count is this far out, which is 7 standard deviations, less than once in 10^10 times.
  for share in subset.shares {
    expected = 5000 * share.parts / subset.total_parts
    expect ((requests.get(share.server) else 0) - expected).abs() <= 250
  }
}

// Picks with each of `size` numbers in a row, and returns how many of them give the server.
fn times_picked(subset: Subset, server: Str, size: Int, start: u64 = 0) -> Int {
  var times = 0
  for number in 0..size {
    if subset.pick(start +% u64(number)) == server { times += 1 }
  }

  times
}

fn picks_of_one_in_a_million(name: Str, bits: Int) -> Int {
  servers = [
    Server { name },
    Server { name: "main1", weight: 500_000 },
    Server { name: "prod2", weight: 499_999 },
  ]

  times_picked(Ring(servers, clients: 1, minimum: 3).subset(0), name, size: 1 << bits)
}

// Its share of 15 bits is 0.03 picks, and of 24 bits 16.8.
test picks_of_one_in_a_million {
  "canary", 15 => 1
  "canary", 24 => 18
  "new", 15    => 0
  "new", 24    => 17
}

type Uneven = Int where 1 <= it <= 150

test "each server is within 5% of its share if the range times the smallest fraction is 200" (
  drawn: [Uneven; 3],
  start: u64,
) {
  subset = Ring(weighing(drawn.map(weight => Int(weight))), clients: 1, minimum: 1).subset(0)
  fewest_parts = subset.shares.map(share => share.parts).min() else panic("a subset has a share")
  size = (200 * subset.total_parts).ceil_div(fewest_parts)
  for share in subset.shares {
    owed = size * share.parts
    got = times_picked(subset, share.server, size, start) * subset.total_parts
    expect (got - owed).abs() * 20 <= owed
  }
}
