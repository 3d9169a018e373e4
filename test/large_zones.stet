// Times a ring, a subset and an outage for 500,000 servers and a million million clients. Each
// layout takes under a second. Work for each client, or for each pair of servers or zones, would
// take minutes.
import random
import subsets { Ring, Server }

const count = 500_000
const clients = 1_000_000_000_000
const time_limit = 10s

data Broken { promise: Text }

fn check(zones: Int, minimum: Int) {
  var rng = random.new(1)
  var servers = List.filled_by(count, i => {
    Server { name: "s{i}", weight: 1 + rng.below(9), zone: "zone {i % zones}" }
  })

  rng.shuffle(edit servers)
  down = List.filled_by(zones / 2, i => "zone {i}")

  started = Clock.monotonic()
  ring = Ring(servers, clients, minimum)
  subset = ring.subset(clients - 1)
  rest = subset.without(down)
  var sent = Map<Text, Int>()
  for share in rest.shares {
    zone = rest.zone_of(share.server) else fail Broken { promise: "zone of {share.server}" }
    sent.get_or_insert(zone, 0) += share.parts
  }

  took = Clock.monotonic() - started

  var owed = Map<Text, Int>()
  for server in servers {
    owed.get_or_insert(server.zone, 0) += server.weight * ring.width
  }

  for zone in down { owed.swap_remove(zone) }
  if sent != owed { fail Broken { promise: "each zone's share" } }
  if subset.shares.size < minimum { fail Broken { promise: "minimum" } }
  if subset.shares.size > 2 * (minimum + zones) { fail Broken { promise: "few servers" } }
  if took > time_limit { fail Broken { promise: "cost, since it took {took}" } }
  Console.print("{zones} zones and a minimum of {minimum} took {took}")
}

fn main() {
  check(zones: 10, minimum: 100)
  check(zones: 10, minimum: count / 2)
  check(zones: count, minimum: 100)
}
