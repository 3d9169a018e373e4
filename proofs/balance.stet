// Why the clients' arcs add up to each server's weight.
part of subsets

// Between them, the arcs cover each server's stretch `width` times.
pub proof fn Ring.arcs_cover_evenly(self, i: Int) {
  require 0 <= i < @servers.size
  claim range_list(0, @clients).sum(position => @length_in_arc(i, position))
    == @width * @servers[i].weight * @clients
}
