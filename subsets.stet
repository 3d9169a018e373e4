// Tells each client which few servers to use, and in what proportions, so that the clients'
// independent choices add up to exactly balanced load.
//
// The servers lie around a circle, each on a stretch as long as its weight. The same circle is cut
// into one equal slot for each client, and a client's arc is its own slot and the next few. All
// arcs have the same number of slots, so every point of the circle is covered equally often.

pub module

// A name is anything that all clients spell alike, such as an address. A server of weight 0 gets no
// traffic.
pub data Server { name: Text, weight: Int = 1 }

pub type Problem =
  | no_clients
  | negative_weight(Text)
  | duplicate_server(Text)
  | no_servers
  | too_large

Problem is Shown {
  fn text(self) -> Text {
    match self {
      :no_clients => "there has to be at least one client"
      :negative_weight(name) => "server {name} has a negative weight"
      :duplicate_server(name) => "server {name} is listed more than once"
      :no_servers => "no server has a positive weight"
      :too_large => "the total weight times the number of clients has to be less than 2^63"
    }
  }
}

// The layout that every client works out for itself. Lengths are measured so that they're all whole
// numbers: a slot is `total_weight` long, and a server's stretch is its weight times `clients`.
pub type Ring {
  // Those with a positive weight, in order of name.
  pub readonly servers: List<Server>,
  pub readonly total_weight: Int,
  pub readonly clients: Int,
  // Server i stretches from edges[i] up to edges[i + 1].
  edges: List<Int>,
}

// Lays out the servers, which may be given in any order.
pub fn Ring.new(servers: [Server], clients: Int) -> Ring fails Problem {
  if clients < 1 { fail :no_clients }
  active = active_servers(servers)
  if active.is_empty() { fail :no_servers }
  total_weight = add_weights(active) else fail :too_large
  if total_weight.checked_mul(clients) is none { fail :too_large }

  edges = edges_of(active, clients)
  Ring { servers: active, total_weight, clients, edges }
}

// Checks the list, and returns the servers that take traffic, in the order that all clients share.
fn active_servers(servers: [Server]) -> List<Server> fails Problem {
  sorted = servers.sorted_by(server => server.name[..])
  for i, server in sorted {
    if server.weight < 0 { fail :negative_weight(server.name) }
    if i > 0 and sorted[i - 1].name == server.name { fail :duplicate_server(server.name) }
  }

  sorted.filter(server => server.weight > 0)
}

// Returns none if the total doesn't fit in an Int.
fn add_weights(servers: [Server]) -> Int? {
  var total = 0
  for server in servers { total = try total.checked_add(server.weight) }
  total
}

fn edges_of(servers: [Server], clients: Int) -> List<Int> {
  var edges: List<Int> = [0]
  for i, server in servers { edges.push(edges[i] + server.weight * clients) }
  edges
}
