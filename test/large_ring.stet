// Checks that making a ring and listing changes stay cheap, since no claim limits their steps. This
// takes about a second. Work for each client, or for each pair of servers, would take minutes.
import random
import subsets { Ring, Server }

const count = 500_000
const clients = 1_000_000_000_000
const time_limit = 30s

data Broken { promise: Text }

fn main() {
  var servers = List.filled_by(count, i => Server { name: "s{i}" }), rng = random.new(1)
  rng.shuffle(edit servers)

  started = Clock.monotonic()
  ring = Ring(servers, clients, minimum: count / 2)
  changes = ring.subset(clients / 2).changes_from(ring.subset(0).servers())
  took = Clock.monotonic() - started

  // These two clients have opposite halves of the circle.
  if changes.open.size != count / 2 or changes.close.size != count / 2 {
    fail Broken { promise: "changes" }
  }

  if took > time_limit { fail Broken { promise: "cost, since it took {took}" } }
  Console.print("a ring of {count} servers and a resize took {took}")
}
