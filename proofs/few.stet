// Why no client gets many more servers than it asked for, unless the weights are very uneven.
part of subsets

// An arc is at most one slot longer than a run of the heaviest servers that's one short of the
// minimum, and all but two of its servers lie wholly inside it.
pub proof fn Ring.reaches_few(self, position: Int, lightest: Int, heaviest: Int) {
  require 0 <= position < @clients, lightest >= 1
  require every server in @servers { lightest <= server.weight <= heaviest }
  claim (@servers_in_reach(position) - 2) * lightest * @clients
    < @total_weight + max(@minimum - 1, 0) * heaviest * @clients
}
