// Tells each client which few servers to use, and in what proportions, so that the clients'
// independent choices add up to exactly balanced load.
//
// The servers lie around a circle, each on a stretch as long as its weight. The same circle is cut
// into one equal slot for each client, and a client's arc is its own slot and the next few. All
// arcs have the same number of slots, so every point of the circle is covered equally often.

pub module

// A name is anything that all clients spell alike, such as an address. A server of weight 0 gets no
// traffic.
pub data Server { name: Text, weight: Int = 1 }

pub type Problem =
  | no_clients
  | negative_minimum
  | negative_weight(Text)
  | duplicate_server(Text)
  | no_servers
  | too_large

Problem is Shown {
  fn text(self) -> Text {
    match self {
      :no_clients => "there has to be at least one client"
      :negative_minimum => "the minimum number of servers can't be negative"
      :negative_weight(name) => "server {name} has a negative weight"
      :duplicate_server(name) => "server {name} is listed more than once"
      :no_servers => "no server has a positive weight"
      :too_large => "the total weight times the number of clients has to be less than 2^63"
    }
  }
}

// The layout that every client works out for itself. Lengths are measured so that they're all whole
// numbers: a slot is `total_weight` long, and a server's stretch is its weight times `clients`.
pub type Ring {
  // Those with a positive weight, in order of name.
  pub readonly servers: List<Server>,
  pub readonly total_weight: Int,
  pub readonly clients: Int,
  // The minimum that was asked for, or the number of servers if that's less.
  pub readonly minimum: Int,
  // The number of slots in each client's arc.
  pub readonly width: Int,
  // Server i stretches from edges[i] up to edges[i + 1].
  edges: List<Int>,
}

// Lays out the servers, which may be given in any order, and chooses the narrowest arc with which
// every client reaches `minimum` of them.
pub fn Ring.new(servers: [Server], clients: Int, minimum: Int) -> Ring fails Problem {
  if clients < 1 { fail :no_clients }
  if minimum < 0 { fail :negative_minimum }
  active = active_servers(servers)
  if active.is_empty() { fail :no_servers }
  total_weight = add_weights(active) else fail :too_large
  if total_weight.checked_mul(clients) is none { fail :too_large }

  edges = edges_of(active, clients)
  reach = min(minimum, active.size)
  width = narrowest_width(edges, total_weight, clients, reach)
  Ring { servers: active, total_weight, clients, minimum: reach, width, edges }
}

// Checks the list, and returns the servers that take traffic, in the order that all clients share.
fn active_servers(servers: [Server]) -> List<Server> fails Problem {
  sorted = servers.sorted_by(server => server.name[..])
  for i, server in sorted {
    if server.weight < 0 { fail :negative_weight(server.name) }
    if i > 0 and sorted[i - 1].name == server.name { fail :duplicate_server(server.name) }
  }

  sorted.filter(server => server.weight > 0)
}

// Returns none if the total doesn't fit in an Int.
fn add_weights(servers: [Server]) -> Int? {
  var total = 0
  for server in servers { total = try total.checked_add(server.weight) }
  total
}

fn edges_of(servers: [Server], clients: Int) -> List<Int> {
  var edges: List<Int> = [0]
  for i, server in servers { edges.push(edges[i] + server.weight * clients) }
  edges
}

// Of the clients whose arcs start on one server, the first has the farthest to go. So this only has
// to look at one client for each server, however many clients there are.
fn narrowest_width(edges: [Int], slot: Int, clients: Int, reach: Int) -> Int {
  var width = 1
  if reach == 0 { return width }
  for first in 0..edges.size - 1 {
    width = max(width, width_needed(edges, slot, clients, first, first + reach - 1))
  }

  width
}

// Returns how many slots it takes to get onto server `last`, for the first client whose arc starts
// at or after the start of server `first`. Past the end of the list, `last` goes around again.
fn width_needed(edges: [Int], slot: Int, clients: Int, first: Int, last: Int) -> Int {
  count = edges.size - 1
  position = edges[first].ceil_div(slot)
  if last < count {
    edges[last] / slot - position + 1
  } else {
    clients - position + edges[last - count] / slot + 1
  }
}
