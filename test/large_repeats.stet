// Times rings from lists of a million entries, most of them repeats. Each takes under a second.
// Work for each pair of entries, or removing the repeats one at a time, would take minutes.
import random
import subsets { Ring, Server }

const entries = 1_000_000
const clients = 1_000_000_000_000
const time_limit = 10s

data Broken { promise: Text }

fn check(count: Int, zones: Int) {
  once = List.filled_by(count, i => {
    Server { name: "s{i}", weight: 1 + i % 9, zone: "zone {i % zones}" }
  })

  var servers = List.filled_by(entries, i => once[i % count]), rng = random.new(1)
  rng.shuffle(edit servers)

  started = Clock.monotonic()
  ring = Ring(servers, clients, minimum: 100)
  subset = ring.subset(clients - 1)
  took = Clock.monotonic() - started

  plain = Ring(once, clients, minimum: 100)
  if ring.servers != plain.servers or subset.shares != plain.subset(clients - 1).shares {
    fail Broken { promise: "the same answer as with no repeats" }
  }

  if took > time_limit { fail Broken { promise: "cost, since it took {took}" } }
  Console.print("{count} servers in {zones} zones, listed {entries / count} times, took {took}")
}

fn main() {
  check(count: entries / 2, zones: 1)
  check(count: entries / 2, zones: 10)
  check(count: 1, zones: 1)
}
