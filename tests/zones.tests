// Servers in several zones: the clients' shares of each, and what tiny zones do to the minimum.
import subsets { Ring, Server, Subset }
import ./helpers {
  Clients, Minimum, ZonedWeights, describe, describe_fleet, fleet_of, in_zones, odd_zones, the_four,
  three_hundred, three_zones, weighing,
}

test "a client takes the same slots on every zone's circle" {
  ring = Ring(the_four, clients: 5, minimum: 2)
  expect ring.width == 1
  expect describe_fleet(ring) == [
    "ash 3, birch 2, of 5",
    "ash 3, birch 2, of 5",
    "ash 3, birch 1, elm 1, of 5",
    "ash 1, cedar 2, elm 2, of 5",
    "cedar 3, elm 2, of 5",
  ]
}

test "servers that are all in one zone get the same shares as with no zones" {
  zone = each("east", "")
  ring = Ring(the_four.map(server => Server { ..server, zone }), clients: 5, minimum: 2)
  expect describe(ring.subset(2)) == "birch 5, cedar 5, elm 5, of 15"
  expect ring.subset(2).zone_of(each("birch", "cedar", "elm")) == zone
}

test "an arc can pass the end of both circles" {
  ring = Ring(the_four, clients: 5, minimum: 3)
  expect ring.width == 3
  expect describe(ring.subset(0)) == "ash 9, birch 5, elm 1, of 15"
  expect describe(ring.subset(3)) == "ash 4, birch 2, cedar 5, elm 4, of 15"
}

test "a client finds the zone of each of its servers, and of no others" {
  ring = Ring(the_four, clients: 5, minimum: 3)
  expect ring.subset(3).zone_of("cedar") == "east" and ring.subset(3).zone_of("elm") == "west"
  expect ring.subset(0).zone_of(each("", "cedar", "fir")) is none
}

test "zones are compared byte by byte, the empty one counts, and one of no weight doesn't" {
  expect describe_fleet(Ring(odd_zones, clients: 2, minimum: 1))
    == ["a 1, b 1, c 2, of 4", "a 1, b 1, d 2, of 4"]
}

test "a server that's met on both sides of the circle's end counts once" {
  ring = Ring(weighing([1, 1, 1, 1, 1], ["x", "y", "y", "y", "y"]), clients: 4, minimum: 3)
  expect ring.width == 2
  expect describe(ring.subset(3)) == "a 2, b 4, e 4, of 10"
}

test "the minimum counts the servers of all zones together" {
  servers = weighing([9, 1, 1, 1, 1, 1, 1], ["x", "x", "y", "y", "y", "y", "y"])
  ring = Ring(servers, clients: 10, minimum: 5)
  expect ring.width == 7
  expect describe(ring.subset(0)) == "a 70, c 10, d 10, e 10, f 5, of 105"
  expect describe(ring.subset(9)) == "a 60, b 10, c 10, d 10, e 10, g 5, of 105"
}

test "the largest minimum gives the same arcs as a minimum of all the servers" {
  ring = Ring(the_four, clients: 5, minimum: each(4, Int.max_value()))
  expect ring.width == 4
  expect describe(ring.subset(0)) == "ash 10, birch 5, cedar 2, elm 3, of 20"
  expect describe(ring.subset(4)) == "ash 9, birch 5, cedar 3, elm 3, of 20"
}

test "the limit on weight is for all zones together, and nothing overflows below it" {
  most = Int.max_value()
  expect Ring(weighing([3, 4], ["x", "y"]), most / 7 + 1, minimum: 1) fails :too_large

  ring = Ring(weighing([1, 1, 2, 3], ["x", "y", "x", "y"]), most / 7, minimum: 4)
  subset = ring.subset(each(0, most / 14, most / 7 - 1))
  expect subset.servers() == ["a", "b", "c", "d"]
  expect subset.parts_of("a") + subset.parts_of("c") == subset.total_parts / 7 * 3
}

test "each of 1,000 clients sends a third to each of three zones" {
  ring = Ring(three_hundred(), clients: 1000, minimum: 10)
  expect ring.width == 31
  for subset in fleet_of(ring) {
    expect subset.shares.size == 12
    for zone in three_zones {
      shares = subset.shares.filter(share => share.server.starts_with(zone))
      expect shares.size == 4 and shares.sum(share => share.parts) * 3 == subset.total_parts
    }
  }
}

// Adds the servers t0, t1 and so on, each of weight 1 and alone in its zone.
fn with_tiny_zones(servers: [Server], count: Int) -> List<Server> {
  servers + List.filled_by(count, i => Server { name: "t{i}", zone: "tiny {i}" })
}

fn heavy_and_nine_tiny() -> List<Server> {
  with_tiny_zones(List.filled_by(1000, i => Server { name: "s{i.zero_pad(4)}", weight: 100 }), 9)
}

fn tiny_count(subset: Subset) -> Int { subset.servers().count(name => name.starts_with("t")) }

test "nine tiny zones use up all but one of a minimum of 10" {
  fleet = fleet_of(Ring(heavy_and_nine_tiny(), clients: 1000, minimum: 10))
  expect describe(fleet[0])
    == "s0000 100000, t0 1, t1 1, t2 1, t3 1, t4 1, t5 1, t6 1, t7 1, t8 1, of 100009"
  expect fleet.all(subset => subset.shares.size == 10 and tiny_count(subset) == 9)
}

test "a minimum of 19 gives every client ten servers besides the nine tiny zones" {
  ring = Ring(heavy_and_nine_tiny(), clients: 1000, minimum: 19)
  expect ring.width == 10
  expect fleet_of(ring).all(subset => subset.shares.size == 19 and tiny_count(subset) == 9)
}

type TinyZones = Int where 1 <= it <= 9

test "raising the minimum by one for each tiny zone gives back the same other servers" (
  drawn: ZonedWeights,
  clients: Clients,
  minimum: Minimum,
  tiny: TinyZones,
) {
  servers = in_zones(drawn)
  plain = Ring(servers, clients, minimum)
  raised = Ring(with_tiny_zones(servers, tiny), clients, minimum + tiny)
  for position, subset in fleet_of(raised) {
    expect tiny_count(subset) == tiny
    expect subset.shares.filter(share => not share.server.starts_with("t"))
      == plain.subset(position).shares
  }
}
