// Leaving out the zones that are down.
import subsets { Changes, Ring, Server }
import ./helpers {
  Clients, Minimum, Zone, ZonedWeights, describe, fleet_of, fourth_client, in_zones, odd_zones,
  the_four, three_hundred, three_zones, weighing,
}

test "without a zone, the other servers keep their parts and their connections" {
  original = fourth_client()
  rest = original.without(["west"])
  expect describe(rest) == "ash 4, cedar 5, of 9"
  expect rest.servers() == ["ash", "cedar"] and rest.parts_of("elm") == 0
  expect rest.zone_of("cedar") == "east" and rest.zone_of("elm") is none
  for part in 0..9 {
    expect rest.server_at(part) == if part <= 3 { "ash" } else { "cedar" }
  }

  expect rest.changes_from(original.servers()) == Changes { open: [], close: ["birch", "elm"] }
  expect describe(original) == "ash 4, birch 2, cedar 5, elm 4, of 15"
}

test "without a zone, the load is still by weight" {
  fleet = fleet_of(Ring(the_four, clients: 5, minimum: 3)).map(subset => subset.without(["west"]))
  expect fleet.sum(subset => subset.parts_of("ash")) == 30
  expect fleet.sum(subset => subset.parts_of("cedar")) == 15
}

fn left_without(down: [Text]) -> Text { describe(fourth_client().without(down)) }

test left_without {
  ["west", "north", "west"] => "ash 4, cedar 5, of 9"
  []                        => "ash 4, birch 2, cedar 5, elm 4, of 15"
  ["north"]                 => "ash 4, birch 2, cedar 5, elm 4, of 15"
  ["West"]                  => "ash 4, birch 2, cedar 5, elm 4, of 15"
  ["birch"]                 => "ash 4, birch 2, cedar 5, elm 4, of 15"
}

test "an outage can leave one server, which keeps its zone and gets every pick" {
  rest = Ring(the_four, clients: 5, minimum: 2).subset(0).without(["east"])
  expect describe(rest) == "birch 2, of 2" and rest.zone_of("birch") == "west"
  expect rest.pick(0) == "birch" and rest.pick(u64.max_value()) == "birch"

  again = rest.without(["east"])
  expect describe(again) == "birch 2, of 2" and again.zone_of("birch") == "west"
  expect rest.without(["west"]) fails :every_zone_down
}

test "leaving out a zone of no weight changes nothing, and it doesn't remain without the other" {
  original = Ring(weighing([1, 3, 0], ["east", "east", "west"]), clients: 2, minimum: 2).subset(1)
  for subset in [original, original.without(["west"])] {
    expect describe(subset) == "a 2, b 6, of 8"
    expect subset.zone_of("a") == "east" and subset.zone_of("b") == "east"
    expect subset.zone_of("c") is none
    expect subset.without(["east"]) fails :every_zone_down
  }
}

test "each of 200 servers is found by name, unless its zone is left out" {
  servers = List.filled_by(200, i => {
    Server { name: "s{i}", weight: i + 1, zone: if i % 2 == 0 { "east" } else { "west" } }
  })

  original = Ring(servers, clients: 1, minimum: 1).subset(0)
  rest = original.without(["west"])
  expect original.total_parts == 20_100 and rest.total_parts == 10_000
  for server in servers {
    expect original.parts_of(server.name) == server.weight
    if server.zone == "east" {
      expect rest.parts_of(server.name) == server.weight and rest.zone_of(server.name) == "east"
    } else {
      expect rest.parts_of(server.name) == 0 and rest.zone_of(server.name) is none
    }
  }
}

test "leaving out every zone fails" {
  expect fourth_client().without(["east", "west"]) fails :every_zone_down
  rest = fourth_client().without(["east"])
  expect rest.without(["west"]) fails :every_zone_down

  // West has no weight, so it doesn't remain.
  expect Ring(odd_zones, 2, 1).subset(0).without(["", "East", "east"]) fails :every_zone_down
}

test "the empty zone can be left out, even if it's the only one" {
  expect describe(Ring(odd_zones, 2, 1).subset(0).without(["", "west"])) == "b 1, c 2, of 3"

  subset = Ring([Server { name: "a" }, Server { name: "b" }], clients: 1, minimum: 1).subset(0)
  expect describe(subset.without(["east"])) == "a 1, b 1, of 2"
  expect subset.without([""]) fails :every_zone_down
}

test "when 1,000 clients leave out one of three zones, each other server gets 1/200" {
  down = three_zones[each(0..3)]
  fleet = fleet_of(Ring(three_hundred(), 1000, minimum: 10)).map(subset => subset.without([down]))
  expect fleet.all(subset => subset.shares.size == 8 and subset.total_parts == fleet[0].total_parts)
  for server in three_hundred() {
    parts = fleet.sum(subset => subset.parts_of(server.name))
    expect parts * 200 == if server.zone == down { 0 } else { 1000 * fleet[0].total_parts }
  }
}

test "an outage keeps the load exact, and no pick goes to a zone that's down" (
  drawn: ZonedWeights,
  clients: Clients,
  minimum: Minimum,
  outages: List<Zone>,
  number: u64,
) {
  servers = in_zones(drawn)
  down = outages.first_items(3).map(zone => "{zone.name}")
  up = servers.filter(server => not down.has(server.zone))
  weight = up.sum(server => server.weight)
  originals = fleet_of(Ring(servers, clients, minimum))
  if weight == 0 {
    for subset in originals { expect subset.without(down) fails :every_zone_down }
    return
  }

  fleet = originals.map(subset => subset.without(down))
  whole = fleet[0].total_parts
  for position, subset in fleet {
    expect subset.total_parts == whole and up.any(server => server.name == subset.pick(number))

    var in_turn = copy originals[position]
    for zone in reverse down { in_turn = in_turn.without([zone]) }
    expect describe(in_turn) == describe(subset)
  }

  for server in servers {
    parts = fleet.sum(subset => subset.parts_of(server.name))
    expect parts * weight == if up.has(server) { server.weight * clients * whole } else { 0 }
  }
}
