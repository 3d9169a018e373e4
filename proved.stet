// The promises that take more than one call to state: first about a whole fleet, and then about one
// client. This file is only here for its proofs, and the package's users can't import it.
import ./subsets {
  Ring, Server, Subset, first_entries, is_acceptable, parts_in, parts_in_arc, servers_in_arc,
  weight_left, zone_weight,
}

// Works out every client's subset. The claims only speak of what went in and what came out.
pub fn fleet(servers: [Server], clients: Int, minimum: Int) -> List<Subset> {
  spec distinct = first_entries(servers)

  // Every client gets a subset, unless the input is one that README.md says is refused.
  claim terminates
  claim succeeds == is_acceptable(servers, clients, minimum)
  claim if succeeds { result.size == clients }

  // Nobody connects to a server that isn't listed, or has weight 0.
  claim if succeeds {
    every subset in result {
      every share in subset.shares {
        any server in servers { server.name == share.server and server.weight > 0 }
      }
    }
  }

  // A subset's servers are all different, so this counts servers.
  claim if succeeds {
    every subset in result {
      subset.shares.size >= min(minimum, distinct.count(server => server.weight > 0))
    }
  }

  // All fractions have the same denominator, so adding up parts adds up equal traffic.
  claim if succeeds {
    every subset in result { subset.total_parts == result[0].total_parts }
  }

  // A server's parts are to all the parts as its weight is to all the weight.
  claim if succeeds {
    every server in servers {
      result.sum(subset => parts_in(subset.shares, server.name)) * distinct.sum(each => each.weight)
        == server.weight * clients * result[0].total_parts
    }
  }

  ring = Ring(servers, clients, minimum)
  var all = List<Subset>()
  for position in 0..clients {
    invariant every subset in all { subset.total_parts == ring.width * ring.total_weight }
    invariant every i, server in ring.servers {
      all.sum(subset => parts_in(subset.shares, server.name))
        == range_list(0, position).sum(p => ring.length_in_arc(i, p))
    }

    invariant every server in servers {
      server.weight > 0 or all.sum(subset => parts_in(subset.shares, server.name)) == 0
    }

    next = ring.subset(position)

    // No entries conflict, so a server of weight 0 can't share its name with one on the ring.
    prove every server in servers {
      server.weight > 0 or every share in next.shares { share.server != server.name }
    }

    all.push(next)
  }

  prove every i, server in ring.servers {
    all.sum(subset => parts_in(subset.shares, server.name)) == ring.width * server.weight * clients
  } by {
    ring.arcs_cover_evenly(i)
  }

  prove every server in servers {
    all.sum(subset => parts_in(subset.shares, server.name)) == ring.width * server.weight * clients
  }

  all
}

// The same fleet, once every client has left out the same zones.
pub fn fleet_in_outage(
  servers: [Server],
  clients: Int,
  minimum: Int,
  down: [Text],
) -> List<Subset> {
  spec distinct = first_entries(servers)

  // No client is left with nowhere to send while any zone that has weight is up.
  claim succeeds == (is_acceptable(servers, clients, minimum) and weight_left(distinct, down) > 0)
  claim if succeeds { result.size == clients }

  // Nothing goes to a zone that's down, whatever the random number.
  claim if succeeds {
    every subset in result {
      every share in subset.shares {
        any server in servers { server.name == share.server and not down.has(server.zone) }
      }
    }
  }

  claim if succeeds {
    every subset in result {
      every random: u64 {
        any server in servers {
          server.name == subset.pick(random) and not down.has(server.zone)
        }
      }
    }
  }

  // A remaining server's parts are to all the parts as its weight is to the weight that remains.
  claim if succeeds {
    every subset in result { subset.total_parts == result[0].total_parts }
  }

  claim if succeeds {
    every server in servers {
      result.sum(subset => parts_in(subset.shares, server.name)) * weight_left(distinct, down)
        == if down.has(server.zone) { 0 } else { server.weight * clients * result[0].total_parts }
    }
  }

  ring = Ring(servers, clients, minimum)
  var all = List<Subset>()
  for position in 0..clients {
    invariant all.size == position and (position == 0 or weight_left(distinct, down) > 0)
    invariant every subset in all {
      subset.total_parts == ring.width * weight_left(distinct, down)
    }

    invariant every i, server in ring.servers {
      down.has(server.zone)
        or all.sum(subset => parts_in(subset.shares, server.name))
          == range_list(0, position).sum(p => ring.length_in_arc(i, p))
    }

    invariant every server in servers {
      (server.weight > 0 and not down.has(server.zone))
        or all.sum(subset => parts_in(subset.shares, server.name)) == 0
    }

    whole = ring.subset(position)
    proof ring.outage_leaves(distinct, whole, position, down)
    next = whole.without(down)
    all.push(next)
  }

  prove every i, server in ring.servers {
    down.has(server.zone)
      or all.sum(subset => parts_in(subset.shares, server.name))
        == ring.width * server.weight * clients
  } by {
    ring.arcs_cover_evenly(i)
  }

  prove every server in servers {
    all.sum(subset => parts_in(subset.shares, server.name))
      == if down.has(server.zone) { 0 } else { ring.width * server.weight * clients }
  }

  all
}

// What one client does. These claims, too, only speak of what went in and what came out.
pub fn one_client(servers: [Server], clients: Int, minimum: Int, position: Int) -> Subset {
  spec distinct = first_entries(servers)
  spec weight = distinct.sum(server => server.weight)
  spec capped_minimum = min(minimum, distinct.count(server => server.weight > 0))

  claim succeeds == (is_acceptable(servers, clients, minimum) and 0 <= position < clients)

  // Its subset is an arc of a whole number of slots, and a slot is as long as the total weight.
  claim if succeeds {
    result.total_parts % weight == 0
      and result.shares.size
        == servers_in_arc(distinct, clients, result.total_parts / weight, position)
      and every server in servers {
        parts_in(result.shares, server.name)
          == parts_in_arc(distinct, clients, result.total_parts / weight, position, server)
      }
  }

  // It sends each zone exactly that zone's share of the weight.
  claim if succeeds {
    every zone: Text {
      distinct.sum(server => if server.zone == zone {
        parts_in(result.shares, server.name)
      } else {
        0
      }) * weight == zone_weight(distinct, zone) * result.total_parts
    }
  }

  // It knows each of its servers to be in the zone that the list gave.
  claim if succeeds {
    every server in servers {
      if result.zone_of(server.name) is some(zone) {
        zone == server.zone
      } else {
        not result.includes(server.name)
      }
    }
  }

  // With arcs of any fewer slots, some client would have too few servers.
  claim if succeeds {
    every narrower in 1..result.total_parts / weight {
      any other in 0..clients {
        servers_in_arc(distinct, clients, narrower, other) < capped_minimum
      }
    }
  }

  ring = Ring(servers, clients, minimum)
  subset = ring.subset(position)
  proof ring.follows_layout(distinct, position)
  prove subset.total_parts / weight == ring.width
  prove every server in servers {
    server.weight > 0 or every share in subset.shares { share.server != server.name }
  }

  prove every server in servers {
    server.weight > 0 or parts_in(subset.shares, server.name) == 0
  }

  // The next step takes a long search unless it's told that no arc has a server of weight 0.
  prove every server in servers {
    server.weight > 0 or parts_in_arc(distinct, clients, ring.width, position, server) == 0
  }

  prove every server in servers {
    parts_in(subset.shares, server.name)
      == parts_in_arc(distinct, clients, ring.width, position, server)
  }

  prove every zone: Text {
    distinct.sum(server => if server.zone == zone {
      parts_in(subset.shares, server.name)
    } else {
      0
    }) == ring.width * zone_weight(distinct, zone)
  } by {
    ring.zone_gets_its_share(distinct, position, zone)
  }

  subset
}

// The harm that subsets are there to prevent: a client that holds far more connections than it has
// to. This says nothing about arcs. With equal weights, it comes to the minimum plus the number of
// servers for each client, rounded up, plus two for each zone after the first.
pub fn connections(
  servers: [Server],
  clients: Int,
  minimum: Int,
  position: Int,
  zones: [Text],
  lightest: Int,
  heaviest: Int,
) -> Int {
  proved require lightest >= 1 and minimum >= 1
  proved require every server in servers {
    server.weight == 0 or (lightest <= server.weight <= heaviest and zones.has(server.zone))
  }

  claim succeeds == (is_acceptable(servers, clients, minimum) and 0 <= position < clients)
  claim if succeeds {
    (result - 2 * zones.size) * lightest * clients
      < first_entries(servers).sum(server => server.weight) + (minimum - 1) * heaviest * clients
  }

  ring = Ring(servers, clients, minimum)
  subset = ring.subset(position)
  proof ring.reaches_few(position, zones, lightest, heaviest)
  prove max(ring.minimum - 1, 0) * heaviest * clients <= (minimum - 1) * heaviest * clients
  subset.servers().size
}

// Makes each of the package's calls, with any arguments that README.md allows. The package's own
// `must not panic` lets a public function `require` more of its callers, and this doesn't.
pub fn every_call(
  servers: [Server],
  clients: Int,
  minimum: Int,
  position: Int,
  name: Str,
  random: u64,
  part: Int,
  connected: [Text],
  down: [Text],
) {
  claim never panics

  subset = Ring(servers, clients, minimum).subset(position)
  _ = subset.servers()
  _ = subset.parts_of(name)
  _ = subset.zone_of(name)
  _ = subset.pick(random)
  if 0 <= part < subset.total_parts { _ = subset.server_at(part) }
  _ = subset.changes_from(connected)
  _ = subset.without(down)
}
