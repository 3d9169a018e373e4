// Checks what README.md says about cost, which no claim limits. This takes about a second. Work for
// each client or each pair of servers would take minutes, and so would picks that scan the subset.
import random
import subsets { Ring, Server }

const count = 500_000
const clients = 1_000_000_000_000
const picks = 1_000_000
const time_limit = 20s

data Broken { promise: Text }

fn main() {
  var servers = List.filled_by(count, i => Server { name: "s{i}" }), rng = random.new(1)
  rng.shuffle(edit servers)

  started = Clock.monotonic()
  ring = Ring(servers, clients, minimum: count / 2)
  subset = ring.subset(clients / 2)
  changes = subset.changes_from(ring.subset(0).servers())
  var used = Set<Text>()
  for number in 0..picks { used.add(subset.pick(u64(number))) }
  took = Clock.monotonic() - started

  // These two clients have opposite halves of the circle.
  if changes.open.size != count / 2 or changes.close.size != count / 2 {
    fail Broken { promise: "changes" }
  }

  // The arc only just gets onto its last server, whose share is too small for a million picks.
  if used.size != count / 2 - 1 { fail Broken { promise: "picks" } }
  if took > time_limit { fail Broken { promise: "cost, since it took {took}" } }
  Console.print("a ring of {count} servers, a resize and {picks} picks took {took}")
}
