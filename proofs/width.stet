// Why looking at one client for each server finds the narrowest arc that's enough for all of them.
part of subsets

// The slot where stretch i starts, on a walk that goes twice around the circles.
spec fn start_of(stretches: [Stretch], clients: Int, i: Int) -> Int {
  require 0 <= i < 2 * stretches.size

  count = stretches.size
  if i < count { stretches[i].first_slot() } else { clients + stretches[i - count].first_slot() }
}

// Where stretch i comes on that walk for a client, which only meets one that it has passed on the
// second lap.
spec fn turn_of(stretches: [Stretch], position: Int, i: Int) -> Int {
  require 0 <= i < stretches.size

  if stretches[i].end_slot() <= position { i + stretches.size } else { i }
}

// How many servers a client has reached once its arc has met the first `met` stretches of the walk.
spec fn reached_so_far(stretches: [Stretch], position: Int, met: Int) -> Int {
  range_list(0, stretches.size).count(i => turn_of(stretches, position, i) < met)
}

// The same, given which stretches the client has passed.
spec fn reached_by_flags(is_passed: [Bool], met: Int) -> Int {
  range_list(0, is_passed.size)
    .count(i => (if is_passed[i] { i + is_passed.size } else { i }) < met)
}

// Arcs of this width are enough for the first `upto` clients, and no narrower ones are for all.
spec fn is_narrowest_so_far(
  stretches: [Stretch],
  clients: Int,
  upto: Int,
  width: Int,
  minimum: Int,
) -> Bool {
  1 <= width <= clients
    and (every position in 0..upto {
      servers_reached(stretches, clients, position, width) >= minimum
    })
    and every narrower in 1..width { not is_wide_enough(stretches, clients, narrower, minimum) }
}

// The clients from `position` up to `end` have passed the same stretches, so each needs to meet
// stretch `last`, and the first of them has the farthest to go.
proof fn first_client_decides(
  stretches: [Stretch],
  clients: Int,
  position: Int,
  end: Int,
  last: Int,
  width: Int,
  minimum: Int,
) {
  require fill_circles(stretches, clients), start_in_order(stretches)
  require 0 <= position < end <= clients, 0 <= last < 2 * stretches.size
  require every stretch in stretches { stretch.end_slot() <= position or end <= stretch.end_slot() }
  require reached_so_far(stretches, position, last)
    < minimum
    <= reached_so_far(stretches, position, last + 1)
  require is_narrowest_so_far(stretches, clients, position, width, minimum)

  spec needed = start_of(stretches, clients, last) - position + 1
  claim needed <= clients
  claim is_narrowest_so_far(stretches, clients, end, max(width, needed), minimum)

  count = stretches.size
  wider = max(width, needed)
  one_more_met(stretches, position, last)
  prove every stretch in stretches { stretch.first_slot() < stretch.end_slot() <= clients } by {
    slots_are_inside(stretch, clients)
  }

  prove every other in 0..position {
    servers_reached(stretches, clients, other, wider) >= minimum
  } by {
    arc_reaches_turns(stretches, clients, other, width)
    arc_reaches_turns(stretches, clients, other, wider)
  }

  prove every other in position..end {
    servers_reached(stretches, clients, other, wider) >= minimum
  } by {
    arc_reaches_turns(stretches, clients, other, wider)
    prove every i in 0..count {
      if turn_of(stretches, position, i) < last + 1 {
        start_of(stretches, clients, turn_of(stretches, other, i)) < other + wider
      }
    }
  }

  prove every narrower in 1..needed {
    servers_reached(stretches, clients, position, narrower) < minimum
  } by {
    arc_reaches_turns(stretches, clients, position, narrower)
    prove every i in 0..count {
      if start_of(stretches, clients, turn_of(stretches, position, i)) < position + narrower {
        turn_of(stretches, position, i) < last
      }
    }
  }
}

proof fn one_more_met(stretches: [Stretch], position: Int, met: Int) {
  require 0 <= met < 2 * stretches.size

  spec i = if met < stretches.size { met } else { met - stretches.size }
  claim reached_so_far(stretches, position, met + 1)
    == reached_so_far(stretches, position, met) + Int(turn_of(stretches, position, i) == met)

  count_differs_at(
    range_list(0, stretches.size),
    i,
    j => turn_of(stretches, position, j) < met + 1,
    j => turn_of(stretches, position, j) < met,
  )
}

proof fn one_more_passed(is_passed: [Bool], i: Int, met: Int) {
  require 0 <= i < is_passed.size, not is_passed[i]

  spec after = is_passed.with_item_at(i, true)
  claim reached_by_flags(after, met)
    == reached_by_flags(is_passed, met) - Int(i < met <= i + is_passed.size)
}

// Between two ends, the stretches that have been flagged are just those that a client has passed.
proof fn flags_follow_position(
  stretches: [Stretch],
  by_end: [Int],
  is_passed: [Bool],
  done: Int,
  position: Int,
) {
  spec count = stretches.size

  require by_end.size == count, is_passed.size == count, 0 <= done < count
  require every j in by_end { 0 <= j < count }, every j in 0..count { by_end.has(j) }
  require every k, j in by_end {
    is_passed[j] == (k < done) and every earlier in 0..k {
      stretches[by_end[earlier]].end_slot() <= stretches[j].end_slot()
    }
  }

  require done == 0 or stretches[by_end[done - 1]].end_slot() == position
  require position < stretches[by_end[done]].end_slot()

  claim every j, stretch in stretches {
    is_passed[j] == (stretch.end_slot() <= position)
      and (is_passed[j] or stretches[by_end[done]].end_slot() <= stretch.end_slot())
  }

  claim every met in -1..=2 * count {
    reached_by_flags(is_passed, met) == reached_so_far(stretches, position, met)
  }

  claim reached_so_far(stretches, position, 2 * count) == count
}

// An arc reaches the stretches whose turns start before it ends.
proof fn arc_reaches_turns(stretches: [Stretch], clients: Int, position: Int, width: Int) {
  require fill_circles(stretches, clients), 0 <= position < clients, width >= 1
  claim servers_reached(stretches, clients, position, width) == range_list(0, stretches.size)
    .count(i => start_of(stretches, clients, turn_of(stretches, position, i)) < position + width)

  prove every i, stretch in stretches {
    (arc_length(stretch, clients, position, width) > 0)
      == (start_of(stretches, clients, turn_of(stretches, position, i)) < position + width)
  } by {
    arc_reaches_stretch(stretch, clients, position, width)
  }
}

proof fn arc_reaches_stretch(stretch: Stretch, clients: Int, position: Int, width: Int) {
  require stretch.to <= stretch.slot_length * clients, 0 <= position < clients, width >= 1
  claim (arc_length(stretch, clients, position, width) > 0)
    == (stretch.first_slot() + (if stretch.end_slot() <= position { clients } else { 0 })
      < position + width)
}

proof fn slots_are_inside(stretch: Stretch, clients: Int) {
  require stretch.to <= stretch.slot_length * clients
  claim 0 <= stretch.first_slot() < stretch.end_slot() <= clients
  claim if stretch.to == stretch.slot_length * clients { stretch.end_slot() == clients }
}

// If the stretches that a client has passed are the first few, those that it reaches come next.
proof fn reached_in_run(stretches: [Stretch], position: Int, passed: Int, met: Int) {
  require 0 <= passed <= stretches.size, passed <= met <= passed + stretches.size
  require every i, stretch in stretches { (stretch.end_slot() <= position) == (i < passed) }
  claim reached_so_far(stretches, position, met) == met - passed
  decreases met

  if met > passed {
    reached_in_run(stretches, position, passed, met - 1)
    one_more_met(stretches, position, met - 1)
  }
}

proof fn any_order_is_as_narrow(
  a: [Stretch],
  b: [Stretch],
  clients: Int,
  width: Int,
  minimum: Int,
) {
  require is_permutation(a, b), is_narrowest(a, clients, width, minimum)
  claim is_narrowest(b, clients, width, minimum)
}
