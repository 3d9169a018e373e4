// Compares rings and subsets with the slow, plain model in model.tests.
import random
import subsets { Ring, Server, Share }
import ../model
import ./helpers {
  Clients, Minimum, Weights, ZonedWeights, first_entries, fleet_of, in_one_zone, in_zones, weighing,
}

// The ring is given the list shuffled, and the model each name's first entry, in order of name.
fn expect_as_model(servers: [Server], clients: Int, minimum: Int, seed: Int) {
  var shuffled = copy servers, rng = random.new(seed)
  rng.shuffle(edit shuffled)
  ring = Ring(shuffled, clients, minimum)

  kept = first_entries(shuffled).sorted_by(server => server.name[..])
  weights = kept.map(server => server.weight)
  zones = kept.map(server => server.zone)
  expect ring.servers == kept.filter(server => server.weight > 0)
  expect ring.total_weight == weights.sum()
  expect ring.width == model.narrowest_width(weights, zones, clients, minimum)
  for position, subset in fleet_of(ring) {
    cells = model.cells_in_arc(weights, zones, clients, ring.width, position)
    expected = List.filled_by(cells.size, i => Share { server: kept[i].name, parts: cells[i] })
    expect subset.shares == expected.filter(share => share.parts > 0)
    expect subset.total_parts == ring.width * weights.sum()
    for i, server in kept {
      expect subset.zone_of(server.name) == if cells[i] > 0 { server.zone[..] } else { none }
    }
  }
}

test "one zone agrees with the model" (
  drawn: Weights,
  clients: Clients,
  minimum: Minimum,
  seed: Int,
) {
  expect_as_model(in_one_zone(drawn), clients, minimum, seed)
}

test "zones agree with the model" (
  drawn: ZonedWeights,
  clients: Clients,
  minimum: Minimum,
  seed: Int,
) {
  expect_as_model(in_zones(drawn), clients, minimum, seed)
}

// Here many stretches start or end in the same slot, and many arcs meet a server twice.
test "every small fleet in two zones agrees with the model" {
  for a in 0..4 {
    for b in 1..4 {
      for c in 0..4 {
        servers = weighing([a, b, 1, c, 1], ["x", "y", "x", "y", "y"])
        for clients in 1..8 {
          for minimum in 0..7 { expect_as_model(servers, clients, minimum, seed: clients) }
        }
      }
    }
  }
}

test "a list with repeats anywhere agrees with the model" (
  drawn: ZonedWeights,
  repeats: u8,
  clients: Clients,
  minimum: Minimum,
  seed: Int,
) {
  var servers = in_zones(drawn), rng = random.new(seed)
  for _ in 0..repeats { servers.push(copy servers[rng.below(servers.size)]) }
  expect_as_model(servers, clients, minimum, seed)
}
