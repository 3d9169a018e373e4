// Why the order of the server list makes no difference.
part of subsets

// Clients that were given the same servers in different orders lay out the same ring, or else are
// both refused, with the same problem.
pub proof fn order_is_ignored(a: [Server], b: [Server], clients: Int, minimum: Int) {
  require is_permutation(a, b)
  claim (Ring.new(a, clients, minimum) succeeds) == (Ring.new(b, clients, minimum) succeeds)
  claim if Ring.new(a, clients, minimum) fails one {
    if Ring.new(b, clients, minimum) fails other { one == other }
  }

  claim if Ring.new(a, clients, minimum) returns one {
    if Ring.new(b, clients, minimum) returns other { identical(one, other) }
  }

  if Ring.new(a, clients, minimum) returns one {
    if Ring.new(b, clients, minimum) returns other {
      same_members_sorted(one.servers, other.servers, (x, y) => x.name < y.name)
      servers_decide_ring(one, other)
    }
  }
}

proof fn servers_decide_ring(one: Ring, other: Ring) {
  require one.servers == other.servers, one.clients == other.clients, one.minimum == other.minimum
  claim identical(one, other)

  prove one.stretches == other.stretches
}
