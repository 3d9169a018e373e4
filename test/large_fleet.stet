// Checks the spec's promises, as a user of the package, on a fleet of a real size.
import random
import subsets { Ring, Server }

const clients = 5000
const minimum = 12

data Broken { promise: Text }

fn main() {
  var rng = random.new(1)
  servers = List.filled_by(10_000, i => {
    Server { name: "10.0.{i / 250}.{i % 250}:443", weight: rng.below(11) * 1_000_003 }
  })

  ring = Ring(servers, clients, minimum)
  whole = ring.subset(0).total_parts
  var combined = Map<Text, Int>(), most = 0
  for position in 0..clients {
    subset = ring.subset(position)
    if subset.shares.sum(share => share.parts) != whole { fail Broken { promise: "sum of one" } }
    if subset.shares.size < minimum { fail Broken { promise: "minimum" } }
    for share in subset.shares { combined.get_or_insert(share.server, 0) += share.parts }
    most = max(most, subset.shares.size)
  }

  total_weight = servers.sum(server => server.weight)
  for server in servers {
    parts = i128(combined.get(server.name) else 0)
    if parts * total_weight != i128(server.weight) * clients * whole {
      fail Broken { promise: "balance of {server.name}" }
    }
  }

  // The other promises would also hold if every client used every server.
  if most > 4 * minimum { fail Broken { promise: "few servers" } }
  Console.print("{clients} clients are balanced, with at most {most} servers each")
}
