// What the tests share: ways to write a list of servers and to read a subset, and the ranges that
// generated inputs are drawn from.
import subsets { Ring, Server, Subset }
import ../model

pub const the_four: List<Server> = [
  Server { name: "ash", weight: 2, zone: "east" },
  Server { name: "cedar", zone: "east" },
  Server { name: "birch", zone: "west" },
  Server { name: "elm", zone: "west" },
]

// The position counts from 0, so this is the fourth of five clients.
pub fn fourth_client() -> Subset { Ring(the_four, clients: 5, minimum: 3).subset(3) }

pub const odd_zones: List<Server> = [
  Server { name: "a" },
  Server { name: "b", zone: "East" },
  Server { name: "c", zone: "east" },
  Server { name: "d", zone: "east" },
  Server { name: "e", weight: 0, zone: "west" },
]

pub const three_zones: List<Text> = ["east", "north", "west"]

pub fn three_hundred() -> List<Server> {
  three_zones.flat_map(zone => List.filled_by(100, i => Server {
    name: "{zone}-{i}",
    weight: 100,
    zone,
  }))
}

// Names the servers "a", "b", "c" and so on. Give a zone for each of them, or for none.
pub fn weighing(weights: [Int], zones: [Text] = []) -> List<Server> {
  List.filled_by(weights.size, i => Server {
    name: "{Char(u8('a' + i))}",
    weight: weights[i],
    zone: if zones.is_empty() { "" } else { zones[i] },
  })
}

// Takes each entry's name and weight, so a name can be repeated.
pub fn listing(entries: [(Text, Int)]) -> List<Server> {
  entries.map(((name, weight)) => Server { name, weight })
}

// The model's answer to which entries count.
pub fn first_entries(servers: [Server]) -> List<Server> {
  model.first_places(servers.map(server => server.name)).map(place => servers[place])
}

pub fn fleet_of(ring: Ring) -> List<Subset> {
  List.filled_by(ring.clients, position => ring.subset(position))
}

// Returns the shares as text, such as "a 2, b 1, of 3".
pub fn describe(subset: Subset) -> Text {
  shares = subset.shares.map(share => "{share.server} {share.parts}").join(", ")
  "{shares}, of {subset.total_parts}"
}

pub fn describe_fleet(ring: Ring) -> List<Text> { fleet_of(ring).map(describe) }

pub type Weight = Int where 0 <= it <= 12
pub type Zone = x | y | z
pub type Clients = Int where 1 <= it <= 16
pub type Minimum = Int where 0 <= it <= 11
pub type Weights = List<Weight> where it.size <= 10 and it.any(weight => weight > 0)
pub type ZonedWeights = List<(Weight, Zone)> where it.size <= 10 and it.any(entry => entry.0 > 0)

pub fn in_one_zone(drawn: Weights) -> List<Server> { weighing(drawn.map(weight => Int(weight))) }

pub fn in_zones(drawn: ZonedWeights) -> List<Server> {
  weighing(drawn.map(entry => Int(entry.0)), drawn.map(entry => "{entry.1.name}"))
}
