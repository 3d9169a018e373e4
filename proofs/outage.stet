// Why the load is still exact without some zones, however they're left out.
part of subsets

// Leaving out zones one after another equals leaving them out together, in any order, and with any
// repeats or zones that the subset doesn't have.
pub proof fn Subset.outages_add_up(self, first: [Text], second: [Text], both: [Text]) {
  require every i in 0..@shares.size {
    both.has(@zones.items[i]) == (first.has(@zones.items[i]) or second.has(@zones.items[i]))
  }

  claim if @without(first) returns rest {
    (rest.without(second) succeeds) == (@without(both) succeeds)
  } else {
    @without(both) fails
  }

  claim if @without(first) returns rest {
    if rest.without(second) returns one {
      if @without(both) returns other {
        one.shares == other.shares and one.total_parts == other.total_parts
      }
    }
  }

  prove every i, share in @shares {
    @is_down(share.server, both)
      == (@is_down(share.server, first) or @is_down(share.server, second))
  } by {
    prove @is_down(share.server, both) == both.has(@zones.items[i])
  }

  if @without(first) returns rest {
    filters_join(
      @shares,
      share => not @is_down(share.server, first),
      share => not rest.is_down(share.server, second),
      share => not @is_down(share.server, both),
    )
  }
}

proof fn filters_join(
  shares: [Share],
  one: fn(Share) -> Bool,
  other: fn(Share) -> Bool,
  both: fn(Share) -> Bool,
) {
  require every share in shares { both(share) == (one(share) and other(share)) }
  claim shares.filter(one).filter(other) == shares.filter(both)
}

// What `without` keeps of a client's subset, in terms of the caller's list.
pub proof fn Ring.outage_leaves(
  self,
  servers: [Server],
  whole: Subset,
  position: Int,
  down: [Text],
) {
  require @is_made_from(servers), 0 <= position < @clients
  require every i, server in @servers {
    parts_in(whole.shares, server.name) == @length_in_arc(i, position)
  }

  require every share in whole.shares {
    any server in @servers {
      server.name == share.server and whole.has_in_zone(server.name, server.zone)
    }
  }

  spec kept = whole.shares.filter(share => not whole.is_down(share.server, down))
  claim kept.sum(share => share.parts) == @width * weight_left(servers, down)
  claim (weight_left(servers, down) > 0)
    == any share in whole.shares { not whole.is_down(share.server, down) }
  claim every share in kept {
    any server in servers { server.name == share.server and not down.has(server.zone) }
  }

  claim every i, server in @servers {
    parts_in(kept, server.name)
      == if down.has(server.zone) { 0 } else { @length_in_arc(i, position) }
  }

  claim every server in servers {
    (server.weight > 0 and not down.has(server.zone)) or parts_in(kept, server.name) == 0
  }

  prove every server in @servers {
    every share in whole.shares {
      if share.server == server.name { whole.is_down(share.server, down) == down.has(server.zone) }
    }
  }

  prove every server in @servers {
    parts_in(kept, server.name)
      == if down.has(server.zone) { 0 } else { parts_in(whole.shares, server.name) }
  }

  prove every server in servers {
    server.weight > 0 or every share in kept { share.server != server.name }
  }

  parts_by_server(kept, @servers)
  @zones_are_covered(down, position, @width)
  prove @servers.sum(server => parts_in(kept, server.name))
    == range_list(0, @servers.size).sum(i => if down.has(@servers[i].zone) {
      0
    } else {
      arc_length(@stretches[i], @clients, position, @width)
    })

  prove (kept.sum(share => share.parts) > 0) == (kept.size > 0)
}

// The parts can be added up by share or by server.
proof fn parts_by_server(shares: [Share], servers: [Server]) {
  require is_sorted_by_name(servers) and has_distinct_names(servers)
  require every share in shares {
    any server in servers { server.name == share.server }
  }

  claim servers.sum(server => parts_in(shares, server.name)) == shares.sum(share => share.parts)
}
