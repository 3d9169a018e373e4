// What an arc holds, in terms of just the `first_entries` of a caller's list, which may be in any
// order. These definitions are never compiled. They share nothing with the code or with a ring's
// stretches, so that proved.stet can check the one against the other.
part of subsets

// How much of a server's stretch is in the arc of `width` slots that starts at slot `position` of
// its zone's circle.
pub spec fn parts_in_arc(
  servers: [Server],
  clients: Int,
  width: Int,
  position: Int,
  server: Server,
) -> Int {
  slot_length = zone_weight(servers, server.zone)
  start = position * slot_length
  end = (position + width) * slot_length
  from = weight_before_in_zone(servers, server) * clients
  to = from + server.weight * clients

  // An arc that passes the end of the circle meets the servers again, one lap on.
  lap = slot_length * clients
  max(min(to, end) - max(from, start), 0) + max(min(to + lap, end) - max(from + lap, start), 0)
}

pub spec fn zone_weight(servers: [Server], zone: Str) -> Int {
  servers.sum(server => if server.zone == zone { server.weight } else { 0 })
}

// The weight of the servers that aren't in the zones that are down.
pub spec fn weight_left(servers: [Server], down: [Text]) -> Int {
  servers.sum(server => if down.has(server.zone) { 0 } else { server.weight })
}

pub spec fn weight_before_in_zone(servers: [Server], server: Server) -> Int {
  weight_before(servers.filter(each => each.zone == server.zone), server.name)
}

pub spec fn weight_before(servers: [Server], name: Str) -> Int {
  servers.sum(server => if server.name < name { server.weight } else { 0 })
}

// How many servers a client would get, if arcs had this width.
pub spec fn servers_in_arc(servers: [Server], clients: Int, width: Int, position: Int) -> Int {
  servers.count(server => parts_in_arc(servers, clients, width, position, server) > 0)
}
