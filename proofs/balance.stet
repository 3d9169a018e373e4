// Why the clients' arcs add up to each server's weight.
part of subsets

// Between them, the arcs cover each server's stretch `width` times.
pub proof fn Ring.arcs_cover_evenly(self, i: Int) {
  require 0 <= i < @servers.size
  claim range_list(0, @clients).sum(position => @length_in_arc(i, position))
    == @width * @servers[i].weight * @clients

  arcs_of_width(@edges, @total_weight, @clients, i, @width)
}

// Widening every arc by one slot covers the circle once more.
proof fn arcs_of_width(edges: [Int], slot: Int, clients: Int, i: Int, width: Int) {
  require is_circle(edges, slot, clients), slot >= 1, 0 <= i < edges.size - 1, 0 <= width <= clients
  claim range_list(0, clients).sum(p => arc_length(edges, slot, i, p, width))
    == width * (edges[i + 1] - edges[i])
  decreases width

  if width > 0 {
    arcs_of_width(edges, slot, clients, i, width - 1)
    slots_join_up(edges, slot, i, width - 1, clients)

    // What they all gain is one whole lap, which has all of the server's stretch.
    prove arc_length(edges, slot, i, width - 1, clients) == edges[i + 1] - edges[i]
  }
}

// The slots that the first `count` arcs gain lie end to end, and so make one arc.
proof fn slots_join_up(edges: [Int], slot: Int, i: Int, width: Int, count: Int) {
  require 0 <= i < edges.size - 1, count >= 0
  claim range_list(0, count).sum(p => arc_length(edges, slot, i, p, width + 1))
    == range_list(0, count).sum(p => arc_length(edges, slot, i, p, width))
      + arc_length(edges, slot, i, width, count)
  decreases count

  if count > 0 { slots_join_up(edges, slot, i, width, count - 1) }
}
