// Why a ring's stretches give the arcs that layout.stet describes.
part of subsets

// The ring's arcs are those of the list, and with narrower ones some client would fall short.
pub proof fn Ring.follows_layout(self, servers: [Server], position: Int) {
  require @is_made_from(servers), 0 <= position < @clients
  claim every i, server in @servers {
    @length_in_arc(i, position) == parts_in_arc(servers, @clients, @width, position, server)
  }

  claim @servers_in_reach(position) == servers_in_arc(servers, @clients, @width, position)
  claim every narrower in 1..@width {
    any other in 0..@clients {
      servers_in_arc(servers, @clients, narrower, other) < @minimum
    }
  }
}
