// Tells each client which few servers to use, and in what proportions, so that the clients'
// independent choices add up to exactly balanced load.
//
// The servers lie around a circle, each on a stretch as long as its weight. The same circle is cut
// into one equal slot for each client, and a client's arc is its own slot and the next few. All
// arcs have the same number of slots, so every point of the circle is covered equally often.

pub module

part proofs/agreement, proofs/balance, proofs/reach

// A client that crashed on an odd server list would take the whole fleet with it.
must not panic

// A name is anything that all clients spell alike, such as an address. A server of weight 0 gets no
// traffic.
pub data Server { name: Text, weight: Int = 1 }

pub type Problem =
  | no_clients
  | negative_minimum
  | negative_weight(Text)
  | duplicate_server(Text)
  | no_servers
  | too_large
  | position_out_of_range(Int)

Problem is Shown {
  fn text(self) -> Text {
    match self {
      :no_clients => "there has to be at least one client"
      :negative_minimum => "the minimum number of servers can't be negative"
      :negative_weight(name) => "server {name} has a negative weight"
      :duplicate_server(name) => "server {name} is listed more than once"
      :no_servers => "no server has a positive weight"
      :too_large => "the total weight times the number of clients has to be less than 2^63"
      :position_out_of_range(n) => "position {n} isn't from 0 to one less than the client count"
    }
  }
}

// The layout that every client works out for itself. Lengths are measured so that they're all whole
// numbers: a slot is `total_weight` long, and a server's stretch is its weight times `clients`.
pub type Ring {
  // Those with a positive weight, in order of name.
  pub readonly servers: List<Server>,
  pub readonly total_weight: Int,
  pub readonly clients: Int,
  // The minimum that was asked for, or the number of servers if that's less.
  pub readonly minimum: Int,
  // The number of slots in each client's arc.
  pub readonly width: Int,
  // Server i stretches from edges[i] up to edges[i + 1].
  edges: List<Int>,
}
  claim is_in_name_order(@servers) and every server in @servers { server.weight > 0 }
  claim @clients >= 1 and @total_weight >= 1 and @total_weight * @clients <= Int.max_value()
  claim @total_weight == @servers.sum(server => server.weight)
  claim are_edges_of(@edges, @servers, @clients)
  claim is_circle(@edges, @total_weight, @clients)
  claim 0 <= @minimum <= @servers.size and 1 <= @width <= @clients
  claim all_reach(@edges, @total_weight, @clients, @width, @minimum)
  // No narrower arc would do.
  claim every width in 1..@width {
    not all_reach(@edges, @total_weight, @clients, width, @minimum)
  }

// Lays out the servers, which may be given in any order, and chooses the narrowest arc with which
// every client reaches `minimum` of them.
pub fn Ring.new(servers: [Server], clients: Int, minimum: Int) -> Ring fails Problem {
  spec weight = servers.sum(server => server.weight)

  claim succeeds
    == (clients >= 1
      and minimum >= 0
      and is_well_formed(servers)
      and 1 <= weight
      and weight * clients <= Int.max_value())

  claim if succeeds {
    are_active_of(result.servers, servers)
      and result.total_weight == weight
      and result.clients == clients
      and result.minimum == min(minimum, servers.count(server => server.weight > 0))
  }

  if clients < 1 { fail :no_clients }
  if minimum < 0 { fail :negative_minimum }
  active = active_servers(servers)
  if active.is_empty() { fail :no_servers }
  total_weight = add_weights(active) else fail :too_large
  if total_weight.checked_mul(clients) is none { fail :too_large }

  edges = edges_of(active, clients)
  reach = min(minimum, active.size)
  width = narrowest_width(edges, total_weight, clients, reach)
  Ring { servers: active, total_weight, clients, minimum: reach, width, edges }
}

// Returns the servers of the client at `position`, which counts from 0.
pub fn Ring.subset(self, position: Int) -> Subset fails Problem {
  claim succeeds == (0 <= position < @clients)
  claim if succeeds { result.shares.size >= @minimum }
  claim if succeeds { result.total_parts == @width * @total_weight }
  claim if succeeds {
    every i, server in @servers { result.parts_of(server.name) == @length_in_arc(i, position) }
  }

  claim if succeeds {
    every share in result.shares {
      any server in @servers { server.name == share.server }
    }
  }

  if position < 0 or position >= @clients { fail :position_out_of_range(position) }

  // The arc is in two pieces, and the second is empty unless it passes the end of the circle.
  slots_before_end = min(@width, @clients - position)
  start = position * @total_weight
  end = (position + slots_before_end) * @total_weight
  wrapped_end = (@width - slots_before_end) * @total_weight

  var shares = List<Share>()
  for i, server in @servers {
    invariant shares.sum(share => share.parts)
      == overlap(0, @edges[i], start, end) + overlap(0, @edges[i], 0, wrapped_end)
    invariant are_distinct_shares(shares)
    invariant shares.size
      == range_list(0, i).count(j => arc_length(@edges, @total_weight, j, position, @width) > 0)
    invariant every share in shares {
      any j in 0..i { @servers[j].name == share.server }
    }

    invariant every j in 0..i {
      parts_in(shares, @servers[j].name) == @length_in_arc(j, position)
    }

    from = @edges[i]
    to = @edges[i + 1]
    parts = overlap(from, to, start, end) + overlap(from, to, 0, wrapped_end)
    prove parts == @length_in_arc(i, position)
    prove every share in shares { share.server < server.name }
    if parts > 0 { shares.push(Share { server: server.name, parts }) }
  }

  subset_of(shares)
}

// A server gets exactly `parts / total_parts` of a client's traffic.
pub data Share { server: Text, parts: Int }

// One client's servers, and how it divides its traffic among them.
pub type Subset {
  // In order of name. Each has at least one part.
  pub readonly shares: List<Share>,
  // The denominator of the fractions, which is the same for all of a ring's clients.
  pub readonly total_parts: Int,
  // The running totals of the parts, for a binary search.
  ends: List<Int>,
}
  // The fractions add up to exactly one.
  claim @total_parts >= 1 and @shares.sum(share => share.parts) == @total_parts
  claim are_distinct_shares(@shares)
  claim are_running_totals(@ends, @shares)

fn subset_of(take shares: List<Share>) -> Subset {
  proved require are_distinct_shares(shares)
  proved require 1 <= shares.sum(share => share.parts) <= Int.max_value()
  claim result.shares == old shares

  var total_parts = 0, ends = List<Int>()
  for share in shares {
    total_parts += share.parts
    ends.push(total_parts)
  }

  Subset { shares, total_parts, ends }
}

// Returns the servers' names, in order.
pub fn Subset.servers(self) -> List<Text> {
  claim every name: Text { result.has(name) == @includes(name) }

  @shares.map(share => share.server)
}

// Returns the numerator of a server's fraction, which is 0 if it isn't one of this client's.
pub fn Subset.parts_of(self, server: Str) -> Int {
  claim result == parts_in(@shares, server)

  @shares.first_where(share => share.server == server)?.parts else 0
}

// Picks the server for a request. All 64 bits have to be random, since it's the high ones that
// decide. Each server's chance is then within 2^-64 of its fraction.
pub fn Subset.pick(self, random: u64) -> Str {
  claim @is_holder(result, random * @total_parts / (1 << 64))

  @server_at(Int(random.mul_high(u64(@total_parts))))
}

// Returns the server that has one of the parts, which are numbered from 0 in the order of `shares`.
// If `part` is drawn evenly from 0..total_parts, each server's chance is exactly its fraction.
pub fn Subset.server_at(self, part: Int) -> Str {
  require 0 <= part < @total_parts
  claim @is_holder(result, part)

  @shares[@ends.partition_point(end => end <= part)].server
}

// The connections to open and to close. Open first, so that there's always somewhere to send.
pub data Changes { open: List<Text>, close: List<Text> }

// Lists what takes a client from the connections that it has to this subset's. After a resize, pass
// the old subset's `servers()`, or the connections that are really open, in any order. A server
// whose fraction has only changed keeps its connection.
pub fn Subset.changes_from(self, connected: [Text]) -> Changes {
  claim every name: Text {
    result.open.has(name) == (@includes(name) and not connected.has(name))
  }

  claim every name: Text {
    result.close.has(name) == (connected.has(name) and not @includes(name))
  }

  claim has_no_repeats(result.open) and has_no_repeats(result.close)

  wanted = @servers()
  Changes { open: missing_from(connected, wanted), close: missing_from(wanted, connected) }
}

// Returns each of the candidates that isn't in `names`, once.
fn missing_from(names: [Text], candidates: [Text]) -> List<Text> {
  claim every name: Text {
    result.has(name) == (candidates.has(name) and not names.has(name))
  }

  claim has_no_repeats(result)

  var seen = Set.of(names), missing = List<Text>()
  for name in candidates {
    invariant every other: Text { seen.has(other) == (names.has(other) or missing.has(other)) }

    if seen.add(name) { missing.push(name) }
  }

  missing
}

// Checks the list, and returns the servers that take traffic, in the order that all clients share.
fn active_servers(servers: [Server]) -> List<Server> fails Problem {
  claim succeeds == is_well_formed(servers)
  claim if succeeds { is_in_name_order(result) and are_active_of(result, servers) }
  claim if succeeds { result.size == servers.count(server => server.weight > 0) }
  claim if succeeds {
    result.sum(server => server.weight) == servers.sum(server => server.weight)
  }

  sorted = servers.sorted_by(server => server.name[..])
  for i, server in sorted {
    if server.weight < 0 { fail :negative_weight(server.name) }
    if i > 0 and sorted[i - 1].name == server.name { fail :duplicate_server(server.name) }
  }

  sorted.filter(server => server.weight > 0)
}

// Returns none if the total doesn't fit in an Int.
fn add_weights(servers: [Server]) -> Int? {
  proved require every server in servers { server.weight > 0 }
  claim (result is none) == (servers.sum(server => server.weight) > Int.max_value())
  claim if result is some(sum) { sum == servers.sum(server => server.weight) }

  var total = 0
  for server in servers { total = try total.checked_add(server.weight) }
  total
}

fn edges_of(servers: [Server], clients: Int) -> List<Int> {
  spec weight = servers.sum(server => server.weight)

  proved require clients >= 1 and weight * clients <= Int.max_value()
  proved require every server in servers { server.weight > 0 }
  claim are_edges_of(result, servers, clients) and is_circle(result, weight, clients)

  var edges: List<Int> = [0]
  for i, server in servers { edges.push(edges[i] + server.weight * clients) }

  edges
}

// Of the clients whose arcs start on one server, the first has the farthest to go. So this only has
// to look at one client for each server, however many clients there are.
fn narrowest_width(edges: [Int], slot: Int, clients: Int, reach: Int) -> Int {
  proved require is_circle(edges, slot, clients) and slot >= 1 and clients >= 1
  proved require 0 <= reach < edges.size
  claim 1 <= result <= clients and all_reach(edges, slot, clients, result, reach)
  claim every narrower in 1..result { not all_reach(edges, slot, clients, narrower, reach) }

  var width = 1
  if reach == 0 { return width }
  for first in 0..edges.size - 1 {
    // The width so far is enough for an arc that starts on any of the earlier servers.
    invariant every done in 0..first { gets_onto(edges, slot, done, done + reach - 1, width) }

    needed = width_needed(edges, slot, clients, first, first + reach - 1)
    prove every narrower in 1..needed { not all_reach(edges, slot, clients, narrower, reach) } by {
      someone_falls_short(edges, slot, clients, first, narrower, reach)
    }

    width = max(width, needed)
  }

  prove every position in 0..clients { servers_reached(edges, slot, position, width) >= reach } by {
    reaches_enough(edges, slot, clients, position, width, reach, edges.size - 1)
  }

  width
}

// Returns how many slots it takes to get onto server `last`, for the first client whose arc starts
// at or after the start of server `first`. Past the end of the list, `last` goes around again.
fn width_needed(edges: [Int], slot: Int, clients: Int, first: Int, last: Int) -> Int {
  proved require is_circle(edges, slot, clients) and slot >= 1 and clients >= 1
  proved require 0 <= first < edges.size - 1 and first <= last < first + edges.size - 1
  claim result <= clients
  claim gets_onto(edges, slot, first, last, result)
  claim not gets_onto(edges, slot, first, last, result - 1)

  count = edges.size - 1
  position = edges[first].ceil_div(slot)
  if last < count {
    edges[last] / slot - position + 1
  } else {
    clients - position + edges[last - count] / slot + 1
  }
}

// Returns the length that two stretches of a line have in common.
fn overlap(from: Int, to: Int, start: Int, end: Int) -> Int {
  proved require from >= 0 and to >= 0 and start >= 0 and end >= 0

  max(min(to, end) - max(from, start), 0)
}

// The claims above are written in terms of these definitions, which are never compiled.

// No weight is negative, and no name is listed twice.
pub spec fn is_well_formed(servers: [Server]) -> Bool {
  every i, server in servers {
    server.weight >= 0 and every j in 0..i { servers[j].name != server.name }
  }
}

// Whether `active` has just those of the servers whose weight is positive.
pub spec fn are_active_of(active: [Server], servers: [Server]) -> Bool {
  (every server in active { server.weight > 0 and servers.has(server) })
    and every server in servers { server.weight <= 0 or active.has(server) }
}

spec fn is_in_name_order(servers: [Server]) -> Bool {
  every i in 0..servers.size {
    every j in 0..i { servers[j].name < servers[i].name }
  }
}

// Each server's stretch is as long as its weight times the number of clients.
spec fn are_edges_of(edges: [Int], servers: [Server], clients: Int) -> Bool {
  edges.size == servers.size + 1
    and every i, server in servers { edges[i + 1] - edges[i] == server.weight * clients }
}

// The edges rise from 0 to the end of the last client's slot.
spec fn is_circle(edges: [Int], slot: Int, clients: Int) -> Bool {
  edges.size >= 1
    and edges[0] == 0
    and edges[edges.size - 1] == slot * clients
    and every i in 0..edges.size {
      every j in 0..i { edges[j] < edges[i] }
    }
}

// How much of server i's stretch is in the arc of the client at `position`.
pub spec fn Ring.length_in_arc(self, i: Int, position: Int) -> Int {
  require 0 <= i < @servers.size

  arc_length(@edges, @total_weight, i, position, @width)
}

// The same, for an arc of any width.
spec fn arc_length(edges: [Int], slot: Int, i: Int, position: Int, width: Int) -> Int {
  require 0 <= i < edges.size - 1

  length_before(edges, i, (position + width) * slot) - length_before(edges, i, position * slot)
}

// How much of server i's stretch comes before a point, on a walk that goes twice around the circle.
spec fn length_before(edges: [Int], i: Int, point: Int) -> Int {
  require 0 <= i < edges.size - 1

  length = edges[i + 1] - edges[i]
  first_lap = point - edges[i]
  second_lap = first_lap - edges[edges.size - 1]
  min(max(first_lap, 0), length) + min(max(second_lap, 0), length)
}

spec fn servers_reached(edges: [Int], slot: Int, position: Int, width: Int) -> Int {
  range_list(0, edges.size - 1).count(i => arc_length(edges, slot, i, position, width) > 0)
}

// Whether arcs of this width give every client at least `reach` servers.
spec fn all_reach(edges: [Int], slot: Int, clients: Int, width: Int, reach: Int) -> Bool {
  every position in 0..clients { servers_reached(edges, slot, position, width) >= reach }
}

// Each share is positive, and the servers are in order of name with none repeated.
spec fn are_distinct_shares(shares: [Share]) -> Bool {
  every i, share in shares {
    share.parts > 0 and every j in 0..i { shares[j].server < share.server }
  }
}

pub spec fn parts_in(shares: [Share], server: Str) -> Int {
  shares.sum(share => if share.server == server { share.parts } else { 0 })
}

spec fn are_running_totals(ends: [Int], shares: [Share]) -> Bool {
  ends.size == shares.size
    and every i, end in ends { end == shares[..i + 1].sum(share => share.parts) }
}

// Whether this server's run of parts is the one that includes `part`.
pub spec fn Subset.is_holder(self, server: Str, part: Int) -> Bool {
  any i, share in @shares {
    share.server == server and 0 <= part - @shares[..i].sum(each => each.parts) < share.parts
  }
}

pub spec fn Subset.includes(self, server: Str) -> Bool {
  any share in @shares { share.server == server }
}

pub spec fn has_no_repeats(names: [Text]) -> Bool {
  every i, name in names {
    every j in 0..i { names[j] != name }
  }
}
