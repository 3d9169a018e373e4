// Times looking things up in a subset of 200,000 servers. This takes about a second. Lookups that
// scan the subset would take minutes.
import subsets { Ring, Server, Subset }

const count = 200_000
const time_limit = 1s

data Broken { promise: Text }

// The servers s0, s1 and so on are in east if their number is even, and otherwise in west.
fn subset_in_two_zones(size: Int) -> Subset {
  servers = List.filled_by(size, i => {
    Server { name: "s{i}", zone: if i % 2 == 0 { "east" } else { "west" } }
  })

  Ring(servers, clients: 1, minimum: 1).subset(0)
}

fn check_every_servers_parts() {
  whole = subset_in_two_zones(count)
  east = whole.without(["west"])
  if whole.total_parts != count or east.total_parts != count / 2 {
    fail Broken { promise: "total parts" }
  }

  for name in ["", "s", "s{count}", "t"] {
    if whole.parts_of(name) != 0 or east.parts_of(name) != 0 {
      fail Broken { promise: "no parts for \"{name}\"" }
    }
  }

  started = Clock.monotonic()
  for i in 0..count {
    name = "s{i}"
    if whole.parts_of(name) != 1 or east.parts_of(name) != 1 - i % 2 {
      fail Broken { promise: "parts of {name}" }
    }
  }

  took = Clock.monotonic() - started
  if took > time_limit { fail Broken { promise: "cost, since it took {took}" } }
  Console.print("the parts of {count} servers, before an outage and after, took {took}")
}

fn main() { check_every_servers_parts() }
