// Why the clients' arcs add up to each server's weight.
part of subsets

// Between them, the arcs cover each server's stretch `width` times.
pub proof fn Ring.arcs_cover_evenly(self, i: Int) {
  require 0 <= i < @servers.size
  claim range_list(0, @clients).sum(position => @length_in_arc(i, position))
    == @width * @servers[i].weight * @clients

  @arcs_of_width(i, @width)
}

// Widening every arc by one slot covers the circle once more.
proof fn Ring.arcs_of_width(self, i: Int, width: Int) {
  require 0 <= i < @servers.size, 0 <= width <= @clients
  claim range_list(0, @clients).sum(p => @length_before(i, p + width) - @length_before(i, p))
    == width * (@edges[i + 1] - @edges[i])
  decreases width

  if width > 0 {
    @arcs_of_width(i, width - 1)
    @slots_join_up(i, width - 1, @clients)
    prove @length_before(i, @clients + width - 1) - @length_before(i, width - 1)
      == @edges[i + 1] - @edges[i]
  }
}

// The slots that the first `count` arcs gain lie end to end.
proof fn Ring.slots_join_up(self, i: Int, width: Int, count: Int) {
  require 0 <= i < @servers.size, count >= 0
  claim range_list(0, count).sum(p => @length_before(i, p + width + 1) - @length_before(i, p))
    == range_list(0, count).sum(p => @length_before(i, p + width) - @length_before(i, p))
      + @length_before(i, count + width)
      - @length_before(i, width)
  decreases count

  if count > 0 { @slots_join_up(i, width, count - 1) }
}
