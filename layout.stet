// What an arc holds, in terms of just the list that a caller passes in, which may be in any order.
// These definitions are never compiled. They share nothing with the code or with a ring's
// stretches, so that proved.stet can check the one against the other.
part of subsets

// The list without any entry whose name came earlier. The other definitions here are given this.
pub spec fn first_entries(servers: [Server]) -> List<Server> {
  decreases servers.size
  claim has_each_name_of(result, servers) and has_distinct_names(result)
  claim if has_distinct_names(servers) { result == servers }

  last = servers.last() else return []
  earlier = servers[..servers.size - 1]
  if earlier.any(server => server.name == last.name) {
    first_entries(earlier)
  } else {
    first_entries(earlier) + [last]
  }
}

// Whether `kept` has only entries of the list, and at least one for each of its names.
pub spec fn has_each_name_of(kept: [Server], servers: [Server]) -> Bool {
  (every server in kept { servers.has(server) }) and every server in servers {
    any each in kept { each.name == server.name }
  }
}

pub spec fn has_distinct_names(servers: [Server]) -> Bool {
  every i in 0..servers.size {
    every j in 0..i { servers[j].name != servers[i].name }
  }
}

// How much of a server's stretch is in the arc of `width` slots that starts at slot `position` of
// its zone's circle.
pub spec fn parts_in_arc(
  servers: [Server],
  clients: Int,
  width: Int,
  position: Int,
  server: Server,
) -> Int {
  slot = zone_weight(servers, server.zone)
  start = position * slot
  end = (position + width) * slot
  from = weight_before_in_zone(servers, server) * clients
  to = from + server.weight * clients

  // An arc that passes the end of the circle meets the servers again, one lap on.
  lap = slot * clients
  max(min(to, end) - max(from, start), 0) + max(min(to + lap, end) - max(from + lap, start), 0)
}

pub spec fn zone_weight(servers: [Server], zone: Str) -> Int {
  servers.sum(server => if server.zone == zone { server.weight } else { 0 })
}

// The weight of the servers that aren't in the zones that are down.
pub spec fn weight_left(servers: [Server], down: [Text]) -> Int {
  servers.sum(server => if down.has(server.zone) { 0 } else { server.weight })
}

pub spec fn weight_before_in_zone(servers: [Server], server: Server) -> Int {
  weight_before(servers.filter(each => each.zone == server.zone), server.name)
}

pub spec fn weight_before(servers: [Server], name: Str) -> Int {
  servers.sum(server => if server.name < name { server.weight } else { 0 })
}

// How many servers a client would get, if arcs had this width.
pub spec fn servers_in_arc(servers: [Server], clients: Int, width: Int, position: Int) -> Int {
  servers.count(server => parts_in_arc(servers, clients, width, position, server) > 0)
}
