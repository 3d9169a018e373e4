// The few tests that need the package's private names. The others are in tests/, by subject.
import ./tests/helpers { weighing }

test "servers are laid out by name, leaving out those of weight 0" {
  servers = [Server { name: "c", weight: 3 }, Server { name: "b", weight: 0 }, Server { name: "a" }]
  ring = Ring(servers, clients: 5, minimum: 1)
  expect ring.servers == [Server { name: "a", weight: 1 }, Server { name: "c", weight: 3 }]
  expect ring.total_weight == 4
  expect ring.stretches
    == [Stretch { from: 0, to: 5, slot_length: 4 }, Stretch { from: 5, to: 20, slot_length: 4 }]
}

test "the circle can be as long as the largest Int, and no longer" {
  most = Int.max_value()
  expect Ring(weighing([most - 1, 1]), clients: 1, minimum: 1).total_weight == most
  expect Ring(weighing([3, 4]), clients: most / 7, minimum: 1).stretches[1].to == most
  expect Ring(weighing([most, 1]), clients: 1, minimum: 1) fails :too_large
  expect Ring(weighing([3, 4]), clients: most / 7 + 1, minimum: 1) fails :too_large
}

test "a server's parts are found in subsets of every size up to twice what's scanned" {
  for size in 1..=2 * most_to_scan {
    servers = List.filled_by(size, i => Server { name: "s{i}", weight: i + 1 })
    subset = Ring(servers, clients: 1, minimum: 1).subset(0)
    for server in servers {
      expect subset.parts_of(server.name) == server.weight
      expect subset.parts_of("{server.name}?") == 0
    }

    expect subset.parts_of("") == 0 and subset.parts_of("t") == 0
  }
}

// Picks with the random number that's spread to `point`.
fn picked(weights: [Int], point: u64) -> Text {
  Ring(weighing(weights), clients: 1, minimum: 1).subset(0).pick(point *% step_back)
}

test picked {
  [1, 0, 3], 0                                    => "a"
  [1, 0, 3], 0x3fff_ffff_ffff_ffff                => "a"
  [1, 0, 3], 0x4000_0000_0000_0000                => "c"
  [1, 0, 3], 0xffff_ffff_ffff_ffff                => "c"
  // Even one part in 2^63 can be picked.
  [Int.max_value() - 1, 1], 0xffff_ffff_ffff_fffd => "a"
  [Int.max_value() - 1, 1], 0xffff_ffff_ffff_fffe => "b"
}
