// The arithmetic of arcs: where each server lies, and how much of it an arc covers.
part of subsets

// Where a server lies on its zone's circle, and the length of a client's slot on that circle.
data Stretch { from: Int, to: Int, slot_length: Int } where 0 <= from < to and slot_length >= 1

// The first slot that has some of the stretch.
fn Stretch.first_slot(self) -> Int { @from / @slot_length }

// The first slot that lies wholly past the stretch.
fn Stretch.end_slot(self) -> Int { @to.ceil_div(@slot_length) }

// Lays each zone's servers end to end on that zone's circle.
fn lay_on_circles(servers: [Server], clients: Int) -> List<Stretch> {
  proved require clients >= 1 and servers.sum(server => server.weight) * clients <= Int.max_value()
  proved require every server in servers { server.weight > 0 }
  claim are_stretches_of(result, servers, clients)

  var weights = Map<Text, Int>()
  for i, server in servers {
    invariant every zone: Text { (weights.get(zone) else 0) == weight_in(servers[..i], zone) }

    proof weight_in_grows(servers, server.zone, i)
    weights.get_or_insert(server.zone, 0) += server.weight
  }

  var stretches = List<Stretch>(), laid = Map<Text, Int>()
  for i, server in servers {
    invariant every zone: Text {
      (laid.get(zone) else 0) == weight_in(servers[..i], zone) * clients
    }

    invariant stretches.size == i
      and every j in 0..i { is_stretch_of(stretches[j], servers, j, clients) }

    proof weight_in_grows(servers, server.zone, i)
    from = laid.get(server.zone) else 0
    to = from + server.weight * clients
    stretches.push(Stretch { from, to, slot_length: weights[server.zone] })
    laid[server.zone] = to
  }

  stretches
}

// Does the same for servers that are all in one zone, which needs no lookups.
fn lay_on_one_circle(servers: [Server], clients: Int, total_weight: Int) -> List<Stretch> {
  proved require clients >= 1 and total_weight * clients <= Int.max_value()
  proved require every server in servers { server.weight > 0 }
  proved require servers.size >= 1 and are_in_one_zone(servers)
  proved require total_weight == servers.sum(server => server.weight)
  claim are_stretches_of(result, servers, clients)

  var stretches = List<Stretch>(), from = 0
  stretches.reserve(servers.size)
  for i, server in servers {
    invariant from == weight_in(servers[..i], servers[0].zone) * clients
    invariant stretches.size == i
      and every j in 0..i { is_stretch_of(stretches[j], servers, j, clients) }

    proof weight_in_grows(servers, server.zone, i)
    prove weight_in(servers, server.zone) == total_weight
    to = from + server.weight * clients
    stretches.push(Stretch { from, to, slot_length: total_weight })
    from = to
  }

  stretches
}

// Whether any of the stretch is in the slots from `start` up to `end`. Most of a large ring is
// outside an arc, and this is quicker than working out each overlap.
fn Stretch.meets(self, start: Int, end: Int) -> Bool {
  proved require 0 <= start <= end and end * @slot_length <= Int.max_value()

  @from < end * @slot_length and start * @slot_length < @to
}

// Returns how much of the stretch is in the slots from `start` up to `end`.
fn Stretch.overlap(self, start: Int, end: Int) -> Int {
  proved require 0 <= start <= end and end * @slot_length <= Int.max_value()

  max(min(@to, end * @slot_length) - max(@from, start * @slot_length), 0)
}

// The claims are written in terms of these definitions, which are never compiled.

spec fn are_in_one_zone(servers: [Server]) -> Bool {
  every server in servers { server.zone == servers[0].zone }
}

spec fn weight_in(servers: [Server], zone: Str) -> Int {
  servers.sum(server => if server.zone == zone { server.weight } else { 0 })
}

spec fn are_stretches_of(stretches: [Stretch], servers: [Server], clients: Int) -> Bool {
  stretches.size == servers.size
    and every i, stretch in stretches { is_stretch_of(stretch, servers, i, clients) }
}

// A slot is as long as its zone's weight, and a stretch as its server's weight times `clients`.
spec fn is_stretch_of(stretch: Stretch, servers: [Server], i: Int, clients: Int) -> Bool {
  require 0 <= i < servers.size

  stretch.slot_length == weight_in(servers, servers[i].zone)
    and stretch.from == weight_in(servers[..i], servers[i].zone) * clients
    and stretch.to == stretch.from + servers[i].weight * clients
}

// No stretch passes the end of its circle, and some stretch gets there.
spec fn fill_circles(stretches: [Stretch], clients: Int) -> Bool {
  (every stretch in stretches { stretch.to <= stretch.slot_length * clients })
    and any stretch in stretches { stretch.to == stretch.slot_length * clients }
}

// How much of a stretch is in the arc of `width` slots that starts at `position`.
spec fn arc_length(stretch: Stretch, clients: Int, position: Int, width: Int) -> Int {
  length_before(stretch, clients, position + width) - length_before(stretch, clients, position)
}

// How much of a stretch is in the first few slots of a walk that goes twice around the circle.
spec fn length_before(stretch: Stretch, clients: Int, slots: Int) -> Int {
  length = stretch.to - stretch.from
  first_lap = slots * stretch.slot_length - stretch.from
  second_lap = first_lap - clients * stretch.slot_length
  min(max(first_lap, 0), length) + min(max(second_lap, 0), length)
}

spec fn servers_reached(stretches: [Stretch], clients: Int, position: Int, width: Int) -> Int {
  stretches.count(stretch => arc_length(stretch, clients, position, width) > 0)
}

// Whether arcs of this width give every client at least `minimum` servers.
spec fn is_wide_enough(stretches: [Stretch], clients: Int, width: Int, minimum: Int) -> Bool {
  every position in 0..clients {
    servers_reached(stretches, clients, position, width) >= minimum
  }
}
