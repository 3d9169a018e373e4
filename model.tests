// A slow, plain version of the spec, which walks around each circle one cell at a time. It calls
// nothing in the package. The servers are given in order of name, by their weights and their zones.

// Returns how many cells of each server are in one client's arcs.
pub fn cells_in_arc(
  weights: [Int],
  zones: [Text],
  clients: Int,
  width: Int,
  position: Int,
) -> List<Int> {
  var cells = List.filled(weights.size, 0)
  for zone in Set.of(zones) {
    var circle = List<Int>()
    for server, weight in weights {
      if zones[server] == zone { circle.grow_by(weight * clients, server) }
    }

    slot_length = circle.size / clients
    for step in 0..width * slot_length {
      cells[circle[(position * slot_length + step) % circle.size]] += 1
    }
  }

  cells
}

// Widens the arcs until every client has enough servers.
pub fn narrowest_width(weights: [Int], zones: [Text], clients: Int, minimum: Int) -> Int {
  wanted = min(minimum, weights.count(weight => weight > 0))
  var width = 1
  for position in 0..clients {
    while cells_in_arc(weights, zones, clients, width, position).count(cells => cells > 0)
        < wanted {
      width += 1
    }
  }

  width
}

// Returns the places of the entries that count, which are the first for each name. Here the names
// are in the caller's order.
pub fn first_places(names: [Text]) -> List<Int> {
  var places = List<Int>()
  for place, name in names {
    if not names[..place].has(name) { places.push(place) }
  }

  places
}

// Returns what to tell someone whose input is refused, or none if nothing's wrong with it. Each
// entry is a name, a weight and a zone, in the caller's order.
pub fn reason_to_refuse(entries: [(Text, Int, Text)], clients: Int, minimum: Int) -> Text? {
  if clients < 1 { return "there has to be at least one client" }
  if minimum < 0 { return "the minimum number of servers can't be negative" }

  by_name = entries.sorted()
  for (name, weight, _) in by_name {
    if weight < 0 { return "server {name} has a negative weight" }
  }

  var total: i128 = 0
  for place in first_places(by_name.map(entry => entry.0)) {
    (name, weight, zone) = by_name[place]
    listed = entries.filter(entry => entry.0 == name)
    if not (listed.all(entry => entry == (name, weight, zone))
        or listed.all(entry => entry.1 == 0)) {
      return "server {name} is listed with different weights or zones"
    }

    total += weight
  }

  if total == 0 { return "no server has a positive weight" }
  if total * clients > Int.max_value() {
    return "the total weight times the number of clients has to be less than 2^63"
  }

  none
}
