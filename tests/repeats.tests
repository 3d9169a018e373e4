// Lists that name a server more than once, as a user of the package sees them.
import subsets { Changes, Ring, Server }
import ../model
import ./helpers { describe, describe_fleet, first_entries, listing, the_four }

test "a repeated server counts once among the servers and in the total weight" {
  servers = listing([("ash", 2), ("birch", 1), ("cedar", 1), ("elm", 1), ("ash", 2), ("elm", 1)])
  ring = Ring(servers, clients: 5, minimum: 2)
  expect ring.servers.size == 4 and ring.total_weight == 5
  expect describe(ring.subset(2)) == "birch 5, cedar 5, elm 5, of 15"
}

test "a repeated server counts once in its zone, and changes no connection" {
  subset = Ring(the_four + the_four, clients: 5, minimum: 3).subset(3)
  expect describe(subset) == "ash 4, birch 2, cedar 5, elm 4, of 15"
  expect describe(subset.without(["west"])) == "ash 4, cedar 5, of 9"

  connected = Ring(the_four, clients: 5, minimum: 3).subset(3).servers()
  expect subset.changes_from(connected) == Changes { open: [], close: [] }
}

test "a repeated server counts once toward the minimum" {
  ring = Ring(listing([("a", 1), ("a", 1), ("b", 1), ("a", 1)]), clients: 4, minimum: 3)
  expect ring.minimum == 2 and ring.width == 3
  expect describe_fleet(ring)
    == ["a 4, b 2, of 6", "a 2, b 4, of 6", "a 2, b 4, of 6", "a 4, b 2, of 6"]
}

test "a repeated server of weight 0 gets nothing" {
  servers = listing([("a", 0), ("b", 1), ("a", 0), ("b", 1)])
  expect describe_fleet(Ring(servers, clients: 1, minimum: 1)) == ["b 1, of 1"]
  expect Ring(listing([("a", 0), ("a", 0)]), clients: 1, minimum: 1) fails :no_servers
}

test "a repeated server counts once toward the limit on weight" {
  weight = 1 << 62
  servers = listing([("a", weight), ("a", weight)])
  expect describe_fleet(Ring(servers, clients: 1, minimum: 1)) == ["a {weight}, of {weight}"]
  expect Ring(servers, clients: 2, minimum: 1) fails :too_large
}

test "a negative weight is still refused" {
  servers = listing([("a", 1), ("a", 1), ("b", -1), ("b", -1)])
  expect Ring(servers, clients: 1, minimum: 1) fails :negative_weight("b")
}

test "names that differ in any byte aren't repeats" {
  ring = Ring(listing([("a", 1), ("A", 1), ("a", 1), ("A", 1)]), clients: 2, minimum: 1)
  expect describe_fleet(ring) == ["A 2, of 2", "a 2, of 2"]
}

test "entries in two zones conflict in either order, unless both have weight 0" {
  (one, other) = each(("east", "west"), ("west", "east"), ("east", ""), ("east", "East"))
  var servers = listing([("a", 1), ("b", 1), ("a", 1)])
  servers[0].zone = one
  servers[2].zone = other
  expect Ring(servers, clients: 1, minimum: 1) fails :duplicate_server("a")

  servers[0].weight = 0
  servers[2].weight = 0
  expect describe_fleet(Ring(servers, clients: 1, minimum: 1)) == ["b 1, of 1"]
}

// Returns the servers that take traffic, or why the list is refused.
fn outcome(servers: [Server]) -> Text {
  ring = Ring(servers, clients: 3, minimum: 2) catch problem { return "{problem}" }
  "{ring.servers}"
}

// Each entry is first for its name in one of a list's rotations.
test "a small list is refused for a conflict just when its order would decide the answer" {
  var entries = List<Server>()
  for name in ["a", "b"] {
    for weight in 0..3 {
      for zone in ["x", "y"] { entries.push(Server { name, weight, zone }) }
    }
  }

  for a in entries {
    for b in entries {
      for c in entries {
        rotations = [[a, b, c], [b, c, a], [c, a, b]]
        answers = Set.of(rotations.map(servers => outcome(first_entries(servers))))
        if answers.size == 1 {
          expect answers.has(outcome([a, b, c]))
        } else {
          expect Ring([a, b, c], clients: 3, minimum: 2) fails :duplicate_server(_)
        }
      }
    }
  }
}

// Returns what a log would say of a refusal, or none if the input is accepted.
fn refusal(servers: [Server], clients: Int, minimum: Int) -> Text? {
  _ = Ring(servers, clients, minimum) catch problem { return "{problem}" }
  none
}

test "a conflict is refused for its different weights or zones, in any order" {
  second = each(
    Server { name: "ash", weight: 3 },
    Server { name: "ash", weight: 0 },
    Server { name: "ash", zone: "east" },
  )

  var servers = listing(each([("ash", 1), ("birch", 1)], [("birch", 1), ("ash", 1)]))
  servers.insert(each(0..3), second)
  expect Ring(servers, clients: 2, minimum: 1) fails :duplicate_server("ash")
  expect refusal(servers, clients: 2, minimum: 1)
    == "server ash is listed with different weights or zones"
}

test "of several conflicts the first by name is reported, and a negative weight before any" {
  conflicts = [
    Server { name: "b" },
    Server { name: "a", zone: "east" },
    Server { name: "b", weight: 2 },
    Server { name: "a", zone: "west" },
  ]

  expect refusal(conflicts, clients: 1, minimum: 1)
    == "server a is listed with different weights or zones"
  expect refusal(listing([("a", 1), ("a", 2), ("b", -1)]), clients: 1, minimum: 1)
    == "server b has a negative weight"
}

test "entries of weight 0 in two zones are no conflict, beside a repeat that agrees" {
  idle: List<Server> = [
    Server { name: "a", weight: 0, zone: "east" },
    Server { name: "a", weight: 0, zone: "west" },
  ]

  expect describe_fleet(Ring(idle + listing([("b", 1), ("b", 1)]), clients: 1, minimum: 1))
    == ["b 1, of 1"]
}

// These lists have every problem that a list can have, alone and together.
test "every small input is accepted, or refused in words that say what's wrong with it" {
  (clients, minimum) = each((0, -1), (1, -1), (1, 1), (2, 1))
  var entries = List<(Text, Int, Text)>()
  for name in ["a", "b"] {
    for weight in [-1, 0, 1, 1 << 62] {
      for zone in ["x", "y"] { entries.push((name, weight, zone)) }
    }
  }

  for a in entries {
    for b in entries {
      for c in entries {
        servers = [a, b, c].map(((name, weight, zone)) => Server { name, weight, zone })
        expect refusal(servers, clients, minimum)
          == model.reason_to_refuse([a, b, c], clients, minimum)
      }
    }
  }
}
