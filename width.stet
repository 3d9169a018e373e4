// Finds the narrowest arc that gives every client `minimum` servers.
//
// Of the clients that start past just the same servers, the first has the farthest to go. So this
// only has to look at one client for each server, however many clients there are.
//
// An arc can pass the end of the circle, so the search walks two laps of the stretches, and meets
// each of them twice. A client has "passed" the stretches that lie wholly before its own slot. It
// "reaches" a server at its stretch's "turn", which is on the second lap if it has passed that
// stretch, and otherwise on the first.
part of subsets

// On one circle, a client that starts past the first i servers needs the `minimum` after those.
fn narrowest_on_one_circle(stretches: [Stretch], clients: Int, minimum: Int) -> Int {
  proved require 1 <= minimum <= stretches.size and fill_circles(stretches, clients)
  proved require start_in_order(stretches) and end_in_order(stretches)
  claim is_narrowest(stretches, clients, result, minimum)

  var width = 1, position = 0
  for i, stretch in stretches {
    invariant position == if i == 0 { 0 } else { stretches[i - 1].end_slot() }
    invariant is_narrowest_so_far(stretches, clients, position, width, minimum)

    end = stretch.end_slot()
    if position < end {
      proof reached_in_run(stretches, position, i, i + minimum - 1)
      proof reached_in_run(stretches, position, i, i + minimum)
      proof first_client_decides(stretches, clients, position, end, i + minimum - 1, width, minimum)
      width = max(width, width_needed(stretches, clients, position, i + minimum - 1))
      position = end
    }
  }

  width
}

// With several circles, an arc meets the stretches in order of their first slots, but the clients
// pass them in order of their ends. So this keeps count of how many servers the arc has reached.
fn narrowest_on_circles(unsorted: [Stretch], clients: Int, minimum: Int) -> Int {
  proved require 1 <= minimum <= unsorted.size and fill_circles(unsorted, clients)
  claim is_narrowest(unsorted, clients, result, minimum)

  stretches = unsorted.sorted_by(stretch => stretch.first_slot())
  count = stretches.size
  by_end = stretches.sorted_indexes((a, b) => a.end_slot() < b.end_slot())

  // The arc has met the first `met` stretches of the two laps, and so has `reached` servers.
  var width = 1, position = 0, met = 0, reached = 0, is_passed = List.filled(count, false)
  prove fill_circles(stretches, clients) and start_in_order(stretches)
  prove every stretch in stretches { 0 < stretch.end_slot() <= clients }

  for done, i in by_end {
    invariant position == if done == 0 { 0 } else { stretches[by_end[done - 1]].end_slot() }

    // The stretches that are passed are just those whose ends have been visited.
    invariant is_passed.size == count and every k, j in by_end { is_passed[j] == (k < done) }
    invariant 0 <= met <= 2 * count and reached == reached_by_flags(is_passed, met)
    invariant reached_by_flags(is_passed, met - 1) < minimum

    // The width so far is just enough for the clients before `position`.
    invariant is_narrowest_so_far(stretches, clients, position, width, minimum)

    end = stretches[i].end_slot()
    if position < end {
      proof flags_follow_position(stretches, by_end, is_passed, done, position)
      while reached < minimum {
        invariant 0 <= met <= 2 * count and reached == reached_so_far(stretches, position, met)
        decreases 2 * count - met

        proof one_more_met(stretches, position, met)
        if (if met < count { not is_passed[met] } else { is_passed[met - count] }) { reached += 1 }
        met += 1
      }

      proof first_client_decides(stretches, clients, position, end, met - 1, width, minimum)
      width = max(width, width_needed(stretches, clients, position, met - 1))
      position = end
    }

    proof one_more_passed(is_passed, i, met)
    is_passed[i] = true

    // That moves the stretch's turn from `i` to `i + count`. If the arc has met the old turn but
    // not the new one, `reached` includes a server that the clients from here on have yet to reach.
    if i < met <= i + count { reached -= 1 }
  }

  // Some stretch ends where its circle does, so no client is left.
  prove every stretch in stretches {
    if stretch.to == stretch.slot_length * clients { stretch.end_slot() == clients }
  }

  prove every j in by_end { stretches[j].end_slot() <= position }
  prove every j in 0..count { stretches[j].end_slot() <= position }
  proof any_order_is_as_narrow(stretches, unsorted, clients, width, minimum)
  width
}

// Returns how many slots it takes the client at `position` to meet stretch `last`. Past the end
// of the list, `last` goes around again.
fn width_needed(stretches: [Stretch], clients: Int, position: Int, last: Int) -> Int {
  proved require 0 <= position < clients and 0 <= last < 2 * stretches.size
  proved require start_of(stretches, clients, last) < position + clients
  claim result == start_of(stretches, clients, last) - position + 1

  if last < stretches.size {
    stretches[last].first_slot() - position + 1
  } else {
    clients - position + stretches[last - stretches.size].first_slot() + 1
  }
}

// The claims are written in terms of these definitions, which are never compiled.

// Arcs of this width give every client `minimum` servers, and no narrower ones would.
spec fn is_narrowest(stretches: [Stretch], clients: Int, width: Int, minimum: Int) -> Bool {
  1 <= width <= clients
    and is_wide_enough(stretches, clients, width, minimum)
    and every narrower in 1..width { not is_wide_enough(stretches, clients, narrower, minimum) }
}

spec fn start_in_order(stretches: [Stretch]) -> Bool {
  every i, stretch in stretches {
    every j in 0..i { stretches[j].first_slot() <= stretch.first_slot() }
  }
}

spec fn end_in_order(stretches: [Stretch]) -> Bool {
  every i, stretch in stretches {
    every j in 0..i { stretches[j].end_slot() <= stretch.end_slot() }
  }
}
