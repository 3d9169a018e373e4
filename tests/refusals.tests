// What's refused, which problem is reported if there are several, and in what words.
import random
import subsets { Problem, Ring, Server }
import ../model
import ./helpers { describe_fleet, first_entries, listing, the_four, weighing }

// Returns none if the input is accepted.
fn problem_with(servers: [Server], clients: Int = 1, minimum: Int = 1) -> Problem? {
  _ = Ring(servers, clients, minimum) catch problem { return problem }
  none
}

fn text_of(problem: Problem) -> Text { "{problem}" }

test text_of {
  :no_clients                => "there has to be at least one client"
  :negative_minimum          => "the minimum number of servers can't be negative"
  :negative_weight("a")      => "server a has a negative weight"
  :duplicate_server("a")     => "server a is listed with different weights or zones"
  :no_servers                => "no server has a positive weight"
  :too_large                 => "the total weight times the number of clients has to be less than 2^63"
  :position_out_of_range(-1) => "position -1 isn't from 0 to one less than the client count"
  :every_zone_down           => "every zone is down"
}

test "input that has no balanced answer is refused" {
  expect Ring(weighing([1]), clients: each(0, -1, Int.min_value()), minimum: 1) fails :no_clients
  expect Ring(weighing([1]), clients: 1, minimum: -1) fails :negative_minimum
  expect Ring([], clients: 1, minimum: 1) fails :no_servers
  expect Ring(weighing([0, 0]), clients: 1, minimum: 1) fails :no_servers
  expect Ring(weighing([2, -1]), clients: 1, minimum: 1) fails :negative_weight("b")
}

test "a position has to be one of the clients'" {
  ring = Ring(weighing([1, 1]), clients: 3, minimum: 1)
  position = each(-1, 3, Int.min_value(), Int.max_value())
  expect ring.subset(position) fails :position_out_of_range(position)
}

test "a negative weight is refused in a list with repeats" {
  servers = listing([("a", 1), ("a", 1), ("b", -1), ("b", -1)])
  expect Ring(servers, clients: 1, minimum: 1) fails :negative_weight("b")
}

// Conflicts

test "a name that's listed with two weights is refused, even if one is 0" {
  var servers = weighing([1, 1])
  servers.insert(each(0..3), Server { name: "a", weight: each(0, 2) })
  expect Ring(servers, clients: 1, minimum: 1) fails :duplicate_server("a")
}

test "a name can't be listed in two zones" {
  servers = the_four + [Server { name: "cedar", weight: each(0, 1), zone: "west" }]
  expect Ring(servers, clients: 5, minimum: 2) fails :duplicate_server("cedar")
}

test "entries in two zones conflict in either order, unless both have weight 0" {
  (one, other) = each(("east", "west"), ("west", "east"), ("east", ""), ("east", "East"))
  var servers = listing([("a", 1), ("b", 1), ("a", 1)])
  servers[0].zone = one
  servers[2].zone = other
  expect Ring(servers, clients: 1, minimum: 1) fails :duplicate_server("a")

  servers[0].weight = 0
  servers[2].weight = 0
  expect describe_fleet(Ring(servers, clients: 1, minimum: 1)) == ["b 1, of 1"]
}

test "entries of weight 0 in two zones are no conflict, beside a repeat that agrees" {
  idle: List<Server> = [
    Server { name: "a", weight: 0, zone: "east" },
    Server { name: "a", weight: 0, zone: "west" },
  ]

  expect describe_fleet(Ring(idle + listing([("b", 1), ("b", 1)]), clients: 1, minimum: 1))
    == ["b 1, of 1"]
}

test "a conflict is refused for its different weights or zones, in any order" {
  second = each(
    Server { name: "ash", weight: 3 },
    Server { name: "ash", weight: 0 },
    Server { name: "ash", zone: "east" },
  )

  var servers = listing(each([("ash", 1), ("birch", 1)], [("birch", 1), ("ash", 1)]))
  servers.insert(each(0..3), second)
  expect Ring(servers, clients: 2, minimum: 1) fails :duplicate_server("ash")
  expect problem_with(servers, clients: 2).map(text_of)
    == "server ash is listed with different weights or zones"
}

// `active` is the servers that should take traffic.
fn expect_ring_of(servers: [Server], active: [Server]) {
  if active.is_empty() {
    expect Ring(servers, clients: 3, minimum: 2) fails :no_servers
  } else {
    expect Ring(servers, clients: 3, minimum: 2).servers == active
  }
}

// Each entry is first for its name in one of a list's rotations.
test "a small list is refused for a conflict just when its order would decide the answer" {
  var entries = List<Server>()
  for name in ["a", "b"] {
    for weight in 0..3 {
      for zone in ["x", "y"] { entries.push(Server { name, weight, zone }) }
    }
  }

  for a in entries {
    for b in entries {
      for c in entries {
        firsts = [[a, b, c], [b, c, a], [c, a, b]].map(servers => first_entries(servers))
        answers = firsts.map(servers => {
          servers.filter(server => server.weight > 0).sorted_by(server => server.name[..])
        })

        for i, servers in firsts { expect_ring_of(servers, answers[i]) }
        if answers.all(answer => answer == answers[0]) {
          expect_ring_of([a, b, c], answers[0])
        } else {
          expect Ring([a, b, c], clients: 3, minimum: 2) fails :duplicate_server(_)
        }
      }
    }
  }
}

// Several problems at once

test "of two problems, the counts come first, then the servers, and then their total" {
  most = Int.max_value()
  twice = weighing([0]) + weighing([0])
  conflicting = weighing([0]) + weighing([1])
  bad_lists = [weighing([]), weighing([1, -1]), twice, conflicting, weighing([most, 1])]
  for servers in bad_lists {
    expect Ring(servers, clients: 0, minimum: each(-1, 1)) fails :no_clients
    expect Ring(servers, clients: 1, minimum: -1) fails :negative_minimum
  }

  // This also has no positive weight.
  expect Ring(weighing([0, -1]), clients: 1, minimum: 1) fails :negative_weight("b")

  // A repeat that agrees is no problem, so this only has that one.
  expect Ring(twice, clients: 1, minimum: 1) fails :no_servers

  // These are also too large.
  expect Ring(weighing([most, most, -1]), clients: 2, minimum: 1) fails :negative_weight("c")
  expect Ring(weighing([most]) + weighing([most - 1]), 2, 1) fails :duplicate_server("a")
}

// A negative weight is reported before a conflict, and of two that are alike, the first by name.
test problem_with {
  listing([("b", -1), ("a", -1)])                   => :negative_weight("a")
  listing([("b", 1), ("b", 1), ("a", 1), ("a", 1)]) => none
  listing([("b", 1), ("b", 2), ("a", 1), ("a", 2)]) => :duplicate_server("a")
  listing([("b", 1), ("b", 2), ("a", 1), ("a", 1)]) => :duplicate_server("b")
  listing([("a", 1), ("a", 1), ("a", 1), ("a", 2)]) => :duplicate_server("a")
  listing([("b", -1), ("a", 1), ("a", 1)])          => :negative_weight("b")
  listing([("b", -1), ("a", 1), ("a", 2)])          => :negative_weight("b")
  listing([("b", 1), ("b", 1), ("a", -1)])          => :negative_weight("a")
  listing([("a", 1), ("a", -1)])                    => :negative_weight("a")
  listing([("a", -1), ("a", 1)])                    => :negative_weight("a")
}

test "of several conflicts the first by name is reported, and a negative weight before any" {
  conflicts = [
    Server { name: "b" },
    Server { name: "a", zone: "east" },
    Server { name: "b", weight: 2 },
    Server { name: "a", zone: "west" },
  ]

  expect problem_with(conflicts).map(text_of)
    == "server a is listed with different weights or zones"
  expect problem_with(listing([("a", 1), ("a", 2), ("b", -1)])).map(text_of)
    == "server b has a negative weight"
}

test "a name that's both repeated and negative gets the same problem in any order" {
  var entries: List<(Text, Int)> = [("a", 1), ("a", 1)]
  entries.insert(each(0..3), ("a", -1))
  expect problem_with(listing(entries)) == :negative_weight("a")
}

type Letter = a | b | c
type OddWeight = Int where -1 <= it <= 2
type OddList = List<(Letter, OddWeight)> where it.size <= 6

test "the order of a list doesn't change its problem" (drawn: OddList, seed: Int) {
  servers = drawn.map(((letter, weight)) => Server { name: letter.name, weight })
  var shuffled = copy servers, rng = random.new(seed)
  rng.shuffle(edit shuffled)
  expect problem_with(shuffled) == problem_with(servers)
}

// These lists have every problem that a list can have, alone and together.
test "every small input is accepted, or refused in words that say what's wrong with it" {
  (clients, minimum) = each((0, -1), (1, -1), (1, 1), (2, 1))
  var entries = List<(Text, Int, Text)>()
  for name in ["a", "b"] {
    for weight in [-1, 0, 1, 1 << 62] {
      for zone in ["x", "y"] { entries.push((name, weight, zone)) }
    }
  }

  for a in entries {
    for b in entries {
      for c in entries {
        servers = [a, b, c].map(((name, weight, zone)) => Server { name, weight, zone })
        expect problem_with(servers, clients, minimum).map(text_of)
          == model.reason_to_refuse([a, b, c], clients, minimum)
      }
    }
  }
}
