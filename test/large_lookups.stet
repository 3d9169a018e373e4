// Times looking things up in a subset of 200,000 servers. This takes about a second. Lookups that
// scan the subset would take minutes.
import subsets { Ring, Server, Subset }

const count = 200_000
const time_limit = 1s

data Broken { promise: Text }

// The servers s0, s1 and so on are in east if their number is even, and otherwise in west.
fn subset_in_two_zones(size: Int) -> Subset {
  servers = List.filled_by(size, i => {
    Server { name: "s{i}", zone: if i % 2 == 0 { "east" } else { "west" } }
  })

  Ring(servers, clients: 1, minimum: 1).subset(0)
}

fn check_every_servers_parts() {
  whole = subset_in_two_zones(count)
  east = whole.without(["west"])
  if whole.total_parts != count or east.total_parts != count / 2 {
    fail Broken { promise: "total parts" }
  }

  for name in ["", "s", "s{count}", "t"] {
    if whole.parts_of(name) != 0 or east.parts_of(name) != 0 {
      fail Broken { promise: "no parts for \"{name}\"" }
    }
  }

  started = Clock.monotonic()
  for i in 0..count {
    name = "s{i}"
    if whole.parts_of(name) != 1 or east.parts_of(name) != 1 - i % 2 {
      fail Broken { promise: "parts of {name}" }
    }
  }

  took = Clock.monotonic() - started
  if took > time_limit { fail Broken { promise: "cost, since it took {took}" } }
  Console.print("the parts of {count} servers, before an outage and after, took {took}")
}

// The calls that look up one thing, which a client may make for each server or each request.
type Lookup = parts_of | parts_of_missing | zone_of | zone_of_missing | pick | server_at

// Times a thousand lookups from all over the subset. It takes the best of a few tries, since the
// machine may be busy.
fn time_of(lookup: Lookup, subset: Subset) -> Duration {
  names = List.filled_by(1000, i => subset.shares[i * subset.shares.size / 1000].server)
  missing = names.map(name => "{name}?")
  var best = 1h
  for _ in 0..10 {
    started = Clock.monotonic()
    for i, name in names {
      is_right = match lookup {
        :parts_of => subset.parts_of(name) == 1
        :parts_of_missing => subset.parts_of(missing[i]) == 0
        :zone_of => subset.zone_of(name) is not none
        :zone_of_missing => subset.zone_of(missing[i]) is none
        :pick => subset.pick(u64(i)).starts_with("s")
        :server_at => subset.server_at(i * subset.total_parts / 1000) == name
      }

      if not is_right { fail Broken { promise: "{lookup.name} for {name}" } }
    }

    best = min(best, Clock.monotonic() - started)
  }

  best
}

// With 200 times the servers, a binary search takes a few times as long, and a scan 200 times.
fn check_no_lookup_scans(down: [Text]) {
  small = subset_in_two_zones(count / 200).without(down)
  large = subset_in_two_zones(count).without(down)
  for lookup in Lookup.all {
    before = time_of(lookup, small)
    after = time_of(lookup, large)
    times =
      "{lookup.name} took {before} among {small.shares.size}, {after} among {large.shares.size}"
    if after > before * 30 { fail Broken { promise: "cost, since {times}" } }
    Console.print(times)
  }
}

fn main() {
  check_no_lookup_scans(down: [])
  check_no_lookup_scans(down: ["west"])
  check_every_servers_parts()
}
