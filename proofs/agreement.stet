// Why neither the order of the server list nor its repeats make a difference.
part of subsets

// Clients that were given the same entries, in any order and each any number of times, lay out the
// same ring, or else are both refused, with the same problem.
pub proof fn order_and_repeats_are_ignored(a: [Server], b: [Server], clients: Int, minimum: Int) {
  require every server in a { b.has(server) }
  require every server in b { a.has(server) }
  claim (Ring.new(a, clients, minimum) succeeds) == (Ring.new(b, clients, minimum) succeeds)
  claim if Ring.new(a, clients, minimum) fails one {
    if Ring.new(b, clients, minimum) fails other { one == other }
  }

  claim if Ring.new(a, clients, minimum) returns one {
    if Ring.new(b, clients, minimum) returns other { identical(one, other) }
  }

  prove has_no_bad_server(a) == has_no_bad_server(b)

  if has_no_bad_server(a) { same_total_weight(a, b) }
  listing_again_adds_nothing(a, b, clients, minimum)
}

// The harm that a repeat could do: more load for its server. The longer list has more entries for
// the same names, anywhere, with any weights and zones. Unless it's refused, the ring is the same.
pub proof fn listing_again_adds_nothing(
  servers: [Server],
  longer: [Server],
  clients: Int,
  minimum: Int,
) {
  require has_each_name_of(servers, longer)
  claim if Ring.new(longer, clients, minimum) succeeds {
    Ring.new(servers, clients, minimum) succeeds
  }

  claim if Ring.new(servers, clients, minimum) returns one {
    if Ring.new(longer, clients, minimum) returns other { identical(one, other) }
  }

  if has_no_bad_server(longer) { same_total_weight(servers, longer) }
  if Ring.new(servers, clients, minimum) returns one {
    if Ring.new(longer, clients, minimum) returns other {
      prove are_active_of(other.servers, servers)
      same_members_sorted(one.servers, other.servers, (x, y) => x.name < y.name)
      servers_decide_ring(one, other)
    }
  }
}

proof fn same_total_weight(servers: [Server], longer: [Server]) {
  require has_each_name_of(servers, longer), has_no_bad_server(longer)
  claim has_no_bad_server(servers)
  claim first_entries(servers).sum(server => server.weight)
    == first_entries(longer).sum(server => server.weight)

  spec active = first_entries(servers).filter(server => server.weight > 0)
  prove has_distinct_names(active) and are_active_of(active, servers)
  active_are_first_entries(active, longer)
  prove active.sum(server => server.weight) == first_entries(longer).sum(server => server.weight)
}

proof fn servers_decide_ring(one: Ring, other: Ring) {
  require one.servers == other.servers, one.clients == other.clients, one.minimum == other.minimum
  claim identical(one, other)

  prove one.stretches == other.stretches
}
