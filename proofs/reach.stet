// Why looking at one client for each server finds the narrowest arc that's enough for all of them.
part of subsets

// Where server i starts, on a walk that goes twice around the circle.
spec fn start_of(edges: [Int], i: Int) -> Int {
  require 0 <= i < 2 * (edges.size - 1)

  count = edges.size - 1
  if i < count { edges[i] } else { edges[count] + edges[i - count] }
}

// Whether the first arc that starts at or after the start of server `first` gets onto `last`.
spec fn gets_onto(edges: [Int], slot: Int, first: Int, last: Int, width: Int) -> Bool {
  require slot >= 1, 0 <= first < edges.size - 1, 0 <= last < 2 * (edges.size - 1)

  start_of(edges, last) < (edges[first].ceil_div(slot) + width) * slot
}

// Whether server i is one of those from `first` up to `end`, which may be on the second lap.
spec fn is_in_run(i: Int, count: Int, first: Int, end: Int) -> Bool {
  first <= i < end or i + count < end
}

proof fn size_of_run(upto: Int, count: Int, first: Int, end: Int) {
  require 0 <= upto <= count, 0 <= first <= end <= first + count
  claim range_list(0, upto).count(i => is_in_run(i, count, first, end))
    == max(min(upto, end) - first, 0) + max(min(upto, end - count), 0)
  decreases upto

  if upto > 0 { size_of_run(upto - 1, count, first, end) }
}

// An arc that starts on one server goes at least as far as the first arc that does. This searches
// for that server among those before `limit`.
proof fn reaches_enough(
  edges: [Int],
  slot: Int,
  clients: Int,
  position: Int,
  width: Int,
  reach: Int,
  limit: Int,
) {
  require is_circle(edges, slot, clients), slot >= 1, 1 <= reach < edges.size, width >= 1
  require 0 <= limit < edges.size, 0 <= position * slot < edges[limit]
  require every first in 0..limit { gets_onto(edges, slot, first, first + reach - 1, width) }
  claim servers_reached(edges, slot, position, width) >= reach
  decreases limit

  count = edges.size - 1
  first = limit - 1
  if position * slot < edges[first] {
    reaches_enough(edges, slot, clients, position, width, reach, first)
  } else {
    prove every i in 0..count {
      if is_in_run(i, count, first, first + reach) {
        arc_length(edges, slot, i, position, width) > 0
      }
    }

    size_of_run(count, count, first, first + reach)
  }
}

// An arc that lies between the starts of two servers can only reach those in between.
proof fn reaches_at_most(
  edges: [Int],
  slot: Int,
  clients: Int,
  position: Int,
  width: Int,
  first: Int,
  last: Int,
) {
  require is_circle(edges, slot, clients), slot >= 1, width >= 1
  require 0 <= first < edges.size - 1, first <= last < first + edges.size - 1
  require edges[first] <= position * slot, (position + width) * slot <= start_of(edges, last)
  claim servers_reached(edges, slot, position, width) <= last - first

  count = edges.size - 1
  prove every i in 0..count {
    if arc_length(edges, slot, i, position, width) > 0 { is_in_run(i, count, first, last) }
  }

  size_of_run(count, count, first, last)
}

proof fn someone_falls_short(
  edges: [Int],
  slot: Int,
  clients: Int,
  first: Int,
  width: Int,
  reach: Int,
) {
  require is_circle(edges, slot, clients), slot >= 1, 1 <= reach < edges.size, width >= 1
  require 0 <= first < edges.size - 1, not gets_onto(edges, slot, first, first + reach - 1, width)
  claim not all_reach(edges, slot, clients, width, reach)

  position = edges[first].ceil_div(slot)
  last = first + reach - 1
  if position < clients {
    reaches_at_most(edges, slot, clients, position, width, first, last)
  } else {
    // No arc starts between that server and the end of the circle, so the next is client 0's.
    prove position == clients
    reaches_at_most(edges, slot, clients, 0, width, 0, last - (edges.size - 1))
  }
}
