// The connections to open and to close when a subset changes.
import subsets { Changes, Ring, Server }
import ./helpers {
  Clients, Minimum, Weights, describe, fourth_client, in_one_zone, the_four, weighing,
}

test "a resize opens and closes only what differs" {
  before = Ring(weighing([1, 1, 1, 1]), clients: 4, minimum: 2).subset(2)
  after = Ring(weighing([1, 1, 1, 1, 1, 1]), clients: 4, minimum: 2).subset(2)
  expect before.servers() == ["c", "d"]
  expect after.changes_from(before.servers()) == Changes { open: ["e"], close: ["c"] }
}

test "a new fraction needs no new connection" {
  before = Ring(weighing([1, 1]), clients: 1, minimum: 2).subset(0)
  after = Ring(weighing([1, 9]), clients: 1, minimum: 2).subset(0)
  expect after.changes_from(before.servers()) == Changes { open: [], close: [] }
}

test "a server that changes zone keeps its connection" {
  before = Ring(the_four, clients: 5, minimum: 2).subset(3)
  var moved = copy the_four
  moved[1].zone = "west"
  after = Ring(moved, clients: 5, minimum: 2).subset(3)
  expect describe(after) == "ash 2, cedar 1, elm 2, of 5"
  expect after.changes_from(before.servers()) == Changes { open: [], close: [] }
}

test "the connections may be none, unsorted, repeated or to servers that have gone" {
  subset = Ring(weighing([1, 0, 1]), clients: 1, minimum: 2).subset(0)
  expect subset.changes_from([]) == Changes { open: ["a", "c"], close: [] }
  expect subset.changes_from(["z", "c", "b", "z", "c"])
    == Changes { open: ["a"], close: ["z", "b"] }
}

// Returns how many of 1,000 clients' 10,000 connections are closed when more clients join.
fn closed_by_joining(joining: Int) -> Int {
  servers = List.filled_by(1000, i => Server { name: "s{i}" })
  before = Ring(servers, clients: 1000, minimum: 10)
  after = Ring(servers, clients: 1000 + joining, minimum: 10)
  var closed = 0
  for position in 0..1000 {
    closed += after.subset(position).changes_from(before.subset(position).servers()).close.size
  }

  closed
}

test "a resize replaces as many connections as README.md says" {
  expect 9400 < closed_by_joining(100) < 9600
}

test "following the changes tracks any run of resizes" (fleets: List<(Weights, Clients, Minimum)>) {
  var connected = Set<Text>()
  for (drawn, clients, minimum) in fleets {
    subset = Ring(in_one_zone(drawn), clients, minimum).subset(clients / 2)
    changes = subset.changes_from(connected.keys())
    for name in changes.open { expect connected.add(name) }
    for name in changes.close { expect connected.swap_remove(name) }
    expect connected == Set.of(subset.servers())
  }
}

test "connections are opened in order of name across zones, and closed in the order given" {
  expect fourth_client().changes_from(["oak", "cedar", "fir", "oak"])
    == Changes { open: ["ash", "birch", "elm"], close: ["oak", "fir"] }
}

test "when a zone returns, the original subset opens just that zone's connections" {
  original = fourth_client()
  connected = original.without(["west"]).servers()
  expect connected == ["ash", "cedar"]
  expect original.changes_from(connected) == Changes { open: ["birch", "elm"], close: [] }
}
