// Why the clients' arcs add up to each server's weight.
part of subsets

// Between them, the arcs cover each server's stretch `width` times.
pub proof fn Ring.arcs_cover_evenly(self, i: Int) {
  require 0 <= i < @servers.size
  claim range_list(0, @clients).sum(position => @length_in_arc(i, position))
    == @width * @servers[i].weight * @clients

  arcs_of_width(@stretches[i], @clients, @width)
}

// Widening every arc by one slot covers the circle once more.
proof fn arcs_of_width(stretch: Stretch, clients: Int, width: Int) {
  require stretch.to <= stretch.slot_length * clients, 0 <= width <= clients
  claim range_list(0, clients).sum(p => arc_length(stretch, clients, p, width))
    == width * (stretch.to - stretch.from)
  decreases width

  if width > 0 {
    arcs_of_width(stretch, clients, width - 1)
    slots_join_up(stretch, clients, width - 1, clients)

    // What they all gain is one whole lap, which has all of the server's stretch.
    prove arc_length(stretch, clients, width - 1, clients) == stretch.to - stretch.from
  }
}

// The slots that the first `count` arcs gain lie end to end, and so make one arc.
proof fn slots_join_up(stretch: Stretch, clients: Int, width: Int, count: Int) {
  require count >= 0
  claim range_list(0, count).sum(p => arc_length(stretch, clients, p, width + 1))
    == range_list(0, count).sum(p => arc_length(stretch, clients, p, width))
      + arc_length(stretch, clients, width, count)
  decreases count

  if count > 0 { slots_join_up(stretch, clients, width, count - 1) }
}
