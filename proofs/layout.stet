// Why a ring's stretches give the arcs that layout.stet describes.
part of subsets

// The ring's arcs are those of the list, and with narrower ones some client would fall short.
pub proof fn Ring.follows_layout(self, servers: [Server], position: Int) {
  require @is_made_from(servers), 0 <= position < @clients
  claim every i, server in @servers {
    @length_in_arc(i, position) == parts_in_arc(servers, @clients, @width, position, server)
  }

  claim @servers_reached(position) == servers_in_arc(servers, @clients, @width, position)
  claim every narrower in 1..@width {
    any other in 0..@clients {
      servers_in_arc(servers, @clients, narrower, other) < @minimum
    }
  }

  @same_arc(servers, @width, position)
  prove every narrower in 1..@width {
    any other in 0..@clients {
      servers_in_arc(servers, @clients, narrower, other) < @minimum
    }
  } by {
    prove every other in 0..@clients {
      servers_reached(@stretches, @clients, other, narrower)
        == servers_in_arc(servers, @clients, narrower, other)
    } by {
      @same_arc(servers, narrower, other)
    }
  }
}

proof fn Ring.same_arc(self, servers: [Server], width: Int, position: Int) {
  require @is_made_from(servers), width >= 0
  claim every i, server in @servers {
    arc_length(@stretches[i], @clients, position, width)
      == parts_in_arc(servers, @clients, width, position, server)
  }

  claim servers_reached(@stretches, @clients, position, width)
    == servers_in_arc(servers, @clients, width, position)

  prove every i, server in @servers {
    arc_length(@stretches[i], @clients, position, width)
      == parts_in_arc(servers, @clients, width, position, server)
  } by {
    @stretch_follows_layout(servers, i)
  }

  prove servers_reached(@stretches, @clients, position, width)
    == @servers.count(server => parts_in_arc(servers, @clients, width, position, server) > 0)

  // The list also has servers of weight 0, but no arc reaches those.
  prove every server in servers {
    server.weight > 0 or parts_in_arc(servers, @clients, width, position, server) == 0
  }
}

proof fn Ring.stretch_follows_layout(self, servers: [Server], i: Int) {
  require @is_made_from(servers), 0 <= i < @servers.size
  claim @stretches[i].from == weight_before_in_zone(servers, @servers[i]) * @clients
  claim @stretches[i].slot_length == zone_weight(servers, @servers[i].zone)

  // On the ring, the servers with earlier names are just the first i.
  server = @servers[i]
  prove weight_before_in_zone(@servers[i..], server) == 0
  prove weight_before_in_zone(@servers[..i], server) == weight_in(@servers[..i], server.zone)
  prove weight_before_in_zone(@servers, server) == weight_before_in_zone(servers, server)
}

// Of every arc, each zone has as many parts for each slot as it has weight.
pub proof fn Ring.zone_gets_its_share(self, servers: [Server], position: Int, zone: Str) {
  require @is_made_from(servers), 0 <= position < @clients
  claim servers.sum(server => if server.zone == zone {
    parts_in_arc(servers, @clients, @width, position, server)
  } else {
    0
  }) == @width * zone_weight(servers, zone)

  @same_arc(servers, @width, position)
  @zone_is_covered(zone, position, @width)
  prove @servers.sum(server => if server.zone == zone {
    parts_in_arc(servers, @clients, @width, position, server)
  } else {
    0
  }) == @length_in_zone(zone, position, @width, @servers.size)
}
