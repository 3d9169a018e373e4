// The rules for a caller's list of servers: what's refused, and which entries take traffic.
part of subsets

// Checks the list, and returns the servers that take traffic, once each, in the order that all
// clients share.
fn active_servers(servers: [Server]) -> List<Server> fails Problem {
  spec distinct = first_entries(servers)

  claim succeeds == has_no_bad_server(servers)
  claim if fails problem { blames_first_bad_server(problem, servers) }
  claim if succeeds { is_sorted_by_name(result) and has_distinct_names(result) }
  claim if succeeds { are_active_of(result, servers) }
  claim if succeeds {
    is_permutation(result, distinct.filter(server => server.weight > 0))
  }

  claim if succeeds { result.size == distinct.count(server => server.weight > 0) }
  claim if succeeds {
    result.sum(server => server.weight) == distinct.sum(server => server.weight)
  }

  var sorted = servers.sorted_by(server => server.name[..]), has_repeats = false
  for i, server in sorted {
    invariant has_no_negative_weight(sorted[..i])
    invariant has_repeats or has_distinct_names(sorted[..i])

    if server.weight < 0 { fail :negative_weight(server.name) }
    if i > 0 and sorted[i - 1].name == server.name { has_repeats = true }
  }

  if has_repeats {
    refuse_conflicts(sorted)
    proof dedup_leaves_each_name(sorted)
    sorted.dedup_by(server => server.name[..])
  }

  prove has_no_bad_server(servers)
  prove is_sorted_by_name(sorted)
    and has_distinct_names(sorted)
    and has_each_name_of(sorted, servers)
  sorted.retain(server => server.weight > 0)
  prove is_sorted_by_name(sorted) and has_distinct_names(sorted) and are_active_of(sorted, servers)
  proof active_are_first_entries(sorted, servers)
  sorted
}

// If a name's entries differed, keeping the first would give another ring to a client that heard of
// them in another order. The zone of a server of weight 0 is never used, so that may differ.
fn refuse_conflicts(sorted: [Server]) fails Problem {
  proved require is_sorted_by_name(sorted), has_no_negative_weight(sorted)
  claim succeeds == has_no_bad_server(sorted)
  claim if fails problem { blames_first_bad_server(problem, sorted) }

  for i in 1..sorted.size {
    invariant every k in 0..min(i, sorted.size) {
      every j in 0..k { not are_in_conflict(sorted[j], sorted[k]) }
    }

    earlier = sorted[i - 1]
    later = sorted[i]
    if earlier.name != later.name { continue }
    if earlier.weight != later.weight or (later.weight > 0 and earlier.zone != later.zone) {
      fail :duplicate_server(later.name)
    }
  }
}

// Returns none if the total doesn't fit in an Int.
fn add_weights(servers: [Server]) -> Int? {
  proved require every server in servers { server.weight > 0 }
  claim (result is none) == (servers.sum(server => server.weight) > Int.max_value())
  claim if result is some(sum) { sum == servers.sum(server => server.weight) }

  var total = 0
  for server in servers { total = try total.checked_add(server.weight) }
  total
}

// The claims are written in terms of these definitions, which are never compiled.

// Whether these describe a fleet that has a balanced answer, on a circle that fits in an Int.
pub spec fn is_acceptable(servers: [Server], clients: Int, minimum: Int) -> Bool {
  weight = first_entries(servers).sum(server => server.weight)
  clients >= 1
    and minimum >= 0
    and has_no_bad_server(servers)
    and 1 <= weight
    and weight * clients <= Int.max_value()
}

// A server is bad if it has a negative weight, or its entries conflict.
pub spec fn has_no_bad_server(servers: [Server]) -> Bool {
  has_no_negative_weight(servers) and every server in servers { not has_conflict(servers, server) }
}

pub spec fn has_no_negative_weight(servers: [Server]) -> Bool {
  every server in servers { server.weight >= 0 }
}

pub spec fn has_conflict(servers: [Server], server: Server) -> Bool {
  any other in servers { are_in_conflict(server, other) }
}

// Whether these are different entries for one name, and either would take traffic.
pub spec fn are_in_conflict(one: Server, other: Server) -> Bool {
  one.name == other.name and one != other and (one.weight > 0 or other.weight > 0)
}

// Whether this is the problem to report for a list of servers.
pub spec fn is_first_problem(problem: Problem, servers: [Server], clients: Int) -> Bool {
  weight = first_entries(servers).sum(server => server.weight)
  match problem {
    :no_servers => has_no_bad_server(servers) and weight == 0
    :too_large => has_no_bad_server(servers) and weight * clients > Int.max_value()
    else => blames_first_bad_server(problem, servers)
  }
}

// Whether the problem is about the first name, in order, that has a negative weight, or if there's
// none, the first whose entries conflict.
pub spec fn blames_first_bad_server(problem: Problem, servers: [Server]) -> Bool {
  match problem {
    :negative_weight(name) => is_least_name_where(servers, name, server => server.weight < 0)
    :duplicate_server(name) => has_no_negative_weight(servers)
      and is_least_name_where(servers, name, server => has_conflict(servers, server))
    else => false
  }
}

pub spec fn is_least_name_where(servers: [Server], name: Str, is_bad: fn(Server) -> Bool) -> Bool {
  (any server in servers { server.name == name and is_bad(server) })
    and every server in servers { name <= server.name or not is_bad(server) }
}

// The list without any entry whose name came earlier.
pub spec fn first_entries(servers: [Server]) -> List<Server> {
  decreases servers.size
  claim has_each_name_of(result, servers) and has_distinct_names(result)
  claim if has_distinct_names(servers) { result == servers }

  last = servers.last() else return []
  earlier = servers[..servers.size - 1]
  if earlier.any(server => server.name == last.name) {
    first_entries(earlier)
  } else {
    first_entries(earlier) + [last]
  }
}

// Whether `kept` has only entries of the list, and at least one for each of its names.
pub spec fn has_each_name_of(kept: [Server], servers: [Server]) -> Bool {
  (every server in kept { servers.has(server) }) and every server in servers {
    any each in kept { each.name == server.name }
  }
}

pub spec fn has_distinct_names(servers: [Server]) -> Bool {
  every i in 0..servers.size {
    every j in 0..i { servers[j].name != servers[i].name }
  }
}

// A name may be repeated, unless `has_distinct_names` holds too.
spec fn is_sorted_by_name(servers: [Server]) -> Bool {
  every i in 0..servers.size {
    every j in 0..i { servers[j].name <= servers[i].name }
  }
}

// Whether `active` has just those of the servers whose weight is positive.
pub spec fn are_active_of(active: [Server], servers: [Server]) -> Bool {
  (every server in active { server.weight > 0 and servers.has(server) })
    and every server in servers { server.weight <= 0 or active.has(server) }
}
