// Why a ring's edges give the arcs that layout.stet describes.
part of subsets

// The ring's arcs are those of the list, and with narrower ones some client would fall short.
pub proof fn Ring.follows_layout(self, servers: [Server], position: Int) {
  require @is_made_from(servers), 0 <= position < @clients
  claim every i, server in @servers {
    @length_in_arc(i, position) == parts_in_arc(servers, @clients, @width, position, server)
  }

  claim @servers_in_reach(position) == servers_in_arc(servers, @clients, @width, position)
  claim every narrower in 1..@width {
    any other in 0..@clients {
      servers_in_arc(servers, @clients, narrower, other) < @minimum
    }
  }

  @same_arc(servers, @width, position)
  prove every narrower in 1..@width {
    any other in 0..@clients {
      servers_in_arc(servers, @clients, narrower, other) < @minimum
    }
  } by {
    prove every other in 0..@clients {
      servers_reached(@edges, @total_weight, other, narrower)
        == servers_in_arc(servers, @clients, narrower, other)
    } by {
      @same_arc(servers, narrower, other)
    }
  }
}

proof fn Ring.same_arc(self, servers: [Server], width: Int, position: Int) {
  require @is_made_from(servers), width >= 0
  claim every i, server in @servers {
    arc_length(@edges, @total_weight, i, position, width)
      == parts_in_arc(servers, @clients, width, position, server)
  }

  claim servers_reached(@edges, @total_weight, position, width)
    == servers_in_arc(servers, @clients, width, position)

  prove every i, server in @servers {
    arc_length(@edges, @total_weight, i, position, width)
      == parts_in_arc(servers, @clients, width, position, server)
  } by {
    @edge_is_weight_before(servers, i)
  }

  prove servers_reached(@edges, @total_weight, position, width)
    == @servers.count(server => parts_in_arc(servers, @clients, width, position, server) > 0)

  // The list also has servers of weight 0, but no arc reaches those.
  prove every server in servers {
    server.weight > 0 or parts_in_arc(servers, @clients, width, position, server) == 0
  }
}

proof fn Ring.edge_is_weight_before(self, servers: [Server], i: Int) {
  require @is_made_from(servers), 0 <= i < @servers.size
  claim @edges[i] == weight_before(servers, @servers[i].name) * @clients

  name = @servers[i].name
  prove every j in 0..=i {
    @edges[j] == @servers[..j].sum(server => server.weight) * @clients
  }

  // On the ring, the servers with earlier names are just the first i.
  prove weight_before(@servers[i..], name) == 0
  prove weight_before(@servers[..i], name) == @servers[..i].sum(server => server.weight)
}
