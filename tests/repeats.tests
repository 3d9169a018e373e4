// Lists that name a server more than once, in entries that agree.
import subsets { Changes, Ring }
import ./helpers { describe, describe_fleet, listing, the_four }

test "a repeated server counts once among the servers and in the total weight" {
  servers = listing([("ash", 2), ("birch", 1), ("cedar", 1), ("elm", 1), ("ash", 2), ("elm", 1)])
  ring = Ring(servers, clients: 5, minimum: 2)
  expect ring.servers.size == 4 and ring.total_weight == 5
  expect describe(ring.subset(2)) == "birch 5, cedar 5, elm 5, of 15"
}

test "a repeated server counts once in its zone, and changes no connection" {
  subset = Ring(the_four + the_four, clients: 5, minimum: 3).subset(3)
  expect describe(subset) == "ash 4, birch 2, cedar 5, elm 4, of 15"
  expect describe(subset.without(["west"])) == "ash 4, cedar 5, of 9"

  connected = Ring(the_four, clients: 5, minimum: 3).subset(3).servers()
  expect subset.changes_from(connected) == Changes { open: [], close: [] }
}

test "a repeated server counts once toward the minimum" {
  ring = Ring(listing([("a", 1), ("a", 1), ("b", 1), ("a", 1)]), clients: 4, minimum: 3)
  expect ring.minimum == 2 and ring.width == 3
  expect describe_fleet(ring)
    == ["a 4, b 2, of 6", "a 2, b 4, of 6", "a 2, b 4, of 6", "a 4, b 2, of 6"]
}

test "a repeated server of weight 0 gets nothing" {
  servers = listing([("a", 0), ("b", 1), ("a", 0), ("b", 1)])
  expect describe_fleet(Ring(servers, clients: 1, minimum: 1)) == ["b 1, of 1"]
  expect Ring(listing([("a", 0), ("a", 0)]), clients: 1, minimum: 1) fails :no_servers
}

test "a repeated server counts once toward the limit on weight" {
  weight = 1 << 62
  servers = listing([("a", weight), ("a", weight)])
  expect describe_fleet(Ring(servers, clients: 1, minimum: 1)) == ["a {weight}, of {weight}"]
  expect Ring(servers, clients: 2, minimum: 1) fails :too_large
}

test "names that differ in any byte aren't repeats" {
  ring = Ring(listing([("a", 1), ("A", 1), ("a", 1), ("A", 1)]), clients: 2, minimum: 1)
  expect describe_fleet(ring) == ["A 2, of 2", "a 2, of 2"]
}
