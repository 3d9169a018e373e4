// Tells each client which few servers to use, and in what proportions, so that the clients'
// independent choices add up to exactly balanced load.
//
// Each zone's servers lie around a circle, each on a stretch as long as its weight. Every circle is
// cut into one equal slot for each client, and a client's arc is its own slot and the next few, on
// all of them. All arcs have the same number of slots, so every point is covered equally often.

pub module

part arcs, layout, server_list, traffic, width
part proofs/agreement, proofs/balance, proofs/circles, proofs/few
part proofs/layout, proofs/outage, proofs/picks, proofs/repeats, proofs/width

import ./zone_list { ZoneList }

// A client that crashed on an odd server list would take the whole fleet with it.
must not panic

// A name is anything that all clients spell alike. A client's servers in a zone are neighbors by
// name, so begin it with what differs within a machine, as in "8000/10.0.0.7". A server of weight 0
// gets no traffic. Servers that fail together share a zone, and the empty text is a zone like any
// other.
pub data Server { name: Text, weight: Int = 1, zone: Text = "" }

pub type Problem =
  | no_clients
  | negative_minimum
  | negative_weight(Text)
  // The name is listed with different weights or zones.
  | duplicate_server(Text)
  | no_servers
  | too_large
  | position_out_of_range(Int)
  | every_zone_down

Problem is Shown {
  fn text(self) -> Text {
    match self {
      :no_clients => "there has to be at least one client"
      :negative_minimum => "the minimum number of servers can't be negative"
      :negative_weight(name) => "server {name} has a negative weight"
      :duplicate_server(name) => "server {name} is listed with different weights or zones"
      :no_servers => "no server has a positive weight"
      :too_large => "the total weight times the number of clients has to be less than 2^63"
      :position_out_of_range(n) => "position {n} isn't from 0 to one less than the client count"
      :every_zone_down => "every zone is down"
    }
  }
}

// The layout that every client works out for itself. Lengths are measured so that they're all whole
// numbers: a slot is as long as its zone's weight, and a server's stretch is its own weight times
// `clients`.
pub type Ring {
  // Those with a positive weight, in order of name.
  pub readonly servers: List<Server>,
  pub readonly total_weight: Int,
  pub readonly clients: Int,
  // The minimum that was asked for, or the number of servers if that's less.
  pub readonly minimum: Int,
  // The number of slots in each client's arc.
  pub readonly width: Int,
  // Where each of the servers lies.
  stretches: List<Stretch>,
  is_one_zone: Bool,
}
  claim is_sorted_by_name(@servers) and has_distinct_names(@servers)
  claim every server in @servers { server.weight > 0 }
  claim @clients >= 1 and @total_weight >= 1 and @total_weight * @clients <= Int.max_value()
  claim @total_weight == @servers.sum(server => server.weight)
  claim are_stretches_of(@stretches, @servers, @clients)
  claim every stretch in @stretches {
    stretch.to <= stretch.slot_length * @clients and stretch.slot_length <= @total_weight
  }
  claim @is_one_zone == are_in_one_zone(@servers)
  claim 0 <= @minimum <= @servers.size and is_narrowest(@stretches, @clients, @width, @minimum)

// Lays out the servers, which may be given in any order, and chooses the narrowest arc with which
// every client reaches `minimum` of them. A server that's listed again counts once, and is refused
// if its entries conflict.
pub fn Ring.new(servers: [Server], clients: Int, minimum: Int) -> Ring fails Problem {
  spec distinct = first_entries(servers)
  spec weight = distinct.sum(server => server.weight)

  claim terminates
  claim never panics
  claim succeeds == is_acceptable(servers, clients, minimum)
  claim if succeeds {
    are_active_of(result.servers, servers)
      and result.is_made_from(distinct)
      and result.total_weight == weight
      and result.clients == clients
      and result.minimum == min(minimum, distinct.count(server => server.weight > 0))
  }

  // A problem that's reported is really there, and is the first in this order.
  claim if clients < 1 { fails :no_clients }
  claim if clients >= 1 and minimum < 0 { fails :negative_minimum }
  claim if fails problem {
    clients < 1 or minimum < 0 or is_first_problem(problem, servers, clients)
  }

  if clients < 1 { fail :no_clients }
  if minimum < 0 { fail :negative_minimum }
  active = active_servers(servers)
  if active.is_empty() { fail :no_servers }
  total_weight = add_weights(active) else fail :too_large
  if total_weight.checked_mul(clients) is none { fail :too_large }

  // One zone could go the general way too, but its rings would take up to twice as long.
  is_one_zone = active.all(server => server.zone == active[0].zone)
  stretches = if is_one_zone {
    lay_on_one_circle(active, clients, total_weight)
  } else {
    lay_on_circles(active, clients)
  }

  proof circles_are_filled(stretches, active, clients)
  capped_minimum = min(minimum, active.size)
  width = if capped_minimum == 0 {
    1
  } else if is_one_zone {
    proof one_circle_is_in_order(stretches, active, clients)
    narrowest_on_one_circle(stretches, clients, capped_minimum)
  } else {
    narrowest_on_circles(stretches, clients, capped_minimum)
  }

  Ring {
    servers: active,
    total_weight,
    clients,
    minimum: capped_minimum,
    width,
    stretches,
    is_one_zone,
  }
}

// Returns the servers of the client at `position`, which counts from 0.
pub fn Ring.subset(self, position: Int) -> Subset fails Problem {
  claim terminates
  claim succeeds == (0 <= position < @clients)
  claim if fails problem { problem == :position_out_of_range(position) }
  claim if succeeds { result.shares.size == @servers_reached(position) >= @minimum }

  claim if succeeds { result.total_parts == @width * @total_weight }
  claim if succeeds {
    every i, server in @servers { result.parts_of(server.name) == @length_in_arc(i, position) }
  }

  claim if succeeds {
    every share in result.shares {
      any server in @servers {
        server.name == share.server and result.has_in_zone(server.name, server.zone)
      }
    }
  }

  if position < 0 or position >= @clients { fail :position_out_of_range(position) }

  // The arc is in two pieces, and the second is empty unless it passes the end of the circle.
  end = position + min(@width, @clients - position)
  wrapped_end = @width - (end - position)

  var shares = List<Share>(), zones = ZoneList(@is_one_zone)
  for i, stretch in @stretches {
    invariant are_distinct_shares(shares)
    invariant shares.sum(share => share.parts)
      == @stretches[..i].sum(each => arc_length(each, @clients, position, @width))
    invariant zones.items.size == shares.size
    invariant every k, share in shares {
      any j in 0..i {
        @servers[j].name == share.server and @servers[j].zone == zones.items[k]
      }
    }

    invariant every j in 0..i {
      parts_in(shares, @servers[j].name) == @length_in_arc(j, position)
    }

    proof pieces_make_arc(stretch, @clients, position, @width)
    prove every share in shares { share.server < @servers[i].name }
    if stretch.meets(position, end) or stretch.meets(0, wrapped_end) {
      parts = stretch.overlap(position, end) + stretch.overlap(0, wrapped_end)
      prove parts == @length_in_arc(i, position) and parts > 0
      shares.push(Share { server: @servers[i].name, parts })
      zones.push(@servers[i].zone)
    }
  }

  proof @arc_is_covered(position, @width)
  subset_of(shares, zones)
}

// The claims above are written in terms of these definitions, which are never compiled.

// How much of server i's stretch is in the arc of the client at `position`.
pub spec fn Ring.length_in_arc(self, i: Int, position: Int) -> Int {
  require 0 <= i < @servers.size

  arc_length(@stretches[i], @clients, position, @width)
}

// How many servers are in that arc.
pub spec fn Ring.servers_reached(self, position: Int) -> Int {
  servers_reached(@stretches, @clients, position, @width)
}

// Whether the ring has just the servers of this list that take traffic.
pub spec fn Ring.is_made_from(self, servers: [Server]) -> Bool {
  has_no_negative_weight(servers)
    and has_distinct_names(servers)
    and is_permutation(@servers, servers.filter(server => server.weight > 0))
}
