// Why no client gets many more servers than it asked for, unless the weights are very uneven.
part of subsets

// An arc is at most one slot longer than a run of the heaviest servers that's one short of the
// minimum, and all but two of its servers lie wholly inside it.
pub proof fn Ring.reaches_few(self, position: Int, lightest: Int, heaviest: Int) {
  require 0 <= position < @clients, lightest >= 1
  require every server in @servers { lightest <= server.weight <= heaviest }
  claim (@servers_in_reach(position) - 2) * lightest * @clients
    < @total_weight + max(@minimum - 1, 0) * heaviest * @clients

  count = @servers.size
  shortest = lightest * @clients
  longest = heaviest * @clients
  if @width > 1 {
    prove every other in 0..@clients {
      (@width - 1) * @total_weight
        <= servers_reached(@edges, @total_weight, other, @width - 1) * longest
    } by {
      length_against_count(
        @edges,
        @total_weight,
        @clients,
        other,
        @width - 1,
        shortest,
        longest,
        count,
      )
    }

    prove not all_reach(@edges, @total_weight, @clients, @width - 1, @minimum)
    prove (@width - 1) * @total_weight <= (@minimum - 1) * longest
  }

  length_against_count(@edges, @total_weight, @clients, position, @width, shortest, longest, count)
  prove (@servers_in_reach(position) - 2) * shortest < @width * @total_weight
}

// Compares the length of an arc that's on the first `upto` servers with how many of them it
// reaches. Each end of the arc can cut one server short.
proof fn length_against_count(
  edges: [Int],
  slot: Int,
  clients: Int,
  position: Int,
  width: Int,
  shortest: Int,
  longest: Int,
  upto: Int,
) {
  require is_circle(edges, slot, clients), slot >= 1, shortest >= 1, 0 <= upto < edges.size
  require 0 <= position < clients, 0 <= width <= clients
  require every i in 0..edges.size - 1 { shortest <= edges[i + 1] - edges[i] <= longest }

  spec start = position * slot
  spec end = (position + width) * slot
  spec lap = slot * clients
  spec length = max(min(edges[upto], end) - start, 0) + max(min(edges[upto], end - lap), 0)
  spec reached = range_list(0, upto).count(i => arc_length(edges, slot, i, position, width) > 0)
  spec cuts =
    Int(start < edges[upto]) + Int((if end < lap { end } else { end - lap }) < edges[upto])

  claim length <= reached * longest
  claim length >= reached * shortest - cuts * (shortest - 1)

  decreases upto

  if upto > 0 {
    length_against_count(edges, slot, clients, position, width, shortest, longest, upto - 1)
  }
}
