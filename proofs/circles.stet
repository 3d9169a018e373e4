// Why each zone's stretches fill its circle, so that every arc gives the zone its share.
part of subsets

proof fn weight_in_grows(servers: [Server], zone: Str, i: Int) {
  require 0 <= i < servers.size, every server in servers { server.weight > 0 }
  claim weight_in(servers[..i + 1], zone)
    == weight_in(servers[..i], zone) + if servers[i].zone == zone { servers[i].weight } else { 0 }
  claim 0 <= weight_in(servers[..i], zone)
    and weight_in(servers[..i + 1], zone) <= weight_in(servers, zone)
  claim weight_in(servers, zone) <= servers.sum(server => server.weight)
}

proof fn circles_are_filled(stretches: [Stretch], servers: [Server], clients: Int) {
  require are_stretches_of(stretches, servers, clients), clients >= 1, servers.size >= 1
  require every server in servers { server.weight > 0 }
  claim fill_circles(stretches, clients)
  claim every stretch in stretches { stretch.slot_length <= servers.sum(server => server.weight) }
}

proof fn one_circle_is_in_order(stretches: [Stretch], servers: [Server], clients: Int) {
  require are_stretches_of(stretches, servers, clients), clients >= 1, are_in_one_zone(servers)
  require every server in servers { server.weight > 0 }
  claim start_in_order(stretches) and end_in_order(stretches)

  prove every i, stretch in stretches {
    every j in 0..i {
      stretches[j].first_slot() <= stretch.first_slot()
        and stretches[j].end_slot() <= stretch.end_slot()
    }
  } by {
    weight_in_grows(servers[..i], servers[0].zone, j)
    prove stretches[j].slot_length == stretch.slot_length and stretches[j].to <= stretch.from
    slots_keep_order(stretches[j], stretch)
  }
}

proof fn slots_keep_order(a: Stretch, b: Stretch) {
  require a.slot_length == b.slot_length, a.to <= b.from
  claim a.first_slot() <= b.first_slot() and a.end_slot() <= b.end_slot()
}

// How much of an arc is on those of the first `upto` servers that are in a zone.
spec fn Ring.length_in_zone(self, zone: Str, position: Int, width: Int, upto: Int) -> Int {
  require 0 <= upto <= @servers.size

  range_list(0, upto).sum(i => if @servers[i].zone == zone {
    arc_length(@stretches[i], @clients, position, width)
  } else {
    0
  })
}

// A zone's stretches lie end to end, so the first few have all of the arc that's before some point.
proof fn Ring.stretches_join_up(self, zone: Str, position: Int, width: Int, upto: Int) {
  require 0 <= position < @clients, 0 <= width <= @clients, 0 <= upto <= @servers.size

  spec slot_length = weight_in(@servers, zone)
  spec point = weight_in(@servers[..upto], zone) * @clients
  spec end = (position + width) * slot_length
  claim @length_in_zone(zone, position, width, upto)
    == max(min(point, end) - position * slot_length, 0)
      + max(min(point, end - slot_length * @clients), 0)

  decreases upto

  weight_in_grows(@servers, zone, max(upto - 1, 0))
  if upto > 0 { @stretches_join_up(zone, position, width, upto - 1) }
}

proof fn Ring.zone_is_covered(self, zone: Str, position: Int, width: Int) {
  require 0 <= position < @clients, 0 <= width <= @clients
  claim @length_in_zone(zone, position, width, @servers.size) == width * weight_in(@servers, zone)

  @stretches_join_up(zone, position, width, @servers.size)
}

// That adds up over all the zones but some, which are left out one at a time.
proof fn Ring.zones_are_covered(self, down: [Text], position: Int, width: Int) {
  require 0 <= position < @clients, 0 <= width <= @clients
  claim range_list(0, @servers.size).sum(i => if down.has(@servers[i].zone) {
    0
  } else {
    arc_length(@stretches[i], @clients, position, width)
  }) == width * @servers.sum(server => if down.has(server.zone) { 0 } else { server.weight })

  decreases @servers.count(server => not down.has(server.zone))

  if @servers.first_where(server => not down.has(server.zone)) is some(next) {
    more = down + [next.zone]
    prove every server in @servers {
      more.has(server.zone) == (down.has(server.zone) or server.zone == next.zone)
    }

    @zones_are_covered(more, position, width)
    @zone_is_covered(next.zone, position, width)
    prove @servers.sum(server => if down.has(server.zone) { 0 } else { server.weight })
      == @servers.sum(server => if more.has(server.zone) { 0 } else { server.weight })
        + weight_in(@servers, next.zone)
    prove range_list(0, @servers.size).sum(i => if down.has(@servers[i].zone) {
      0
    } else {
      arc_length(@stretches[i], @clients, position, width)
    })
      == range_list(0, @servers.size).sum(i => if more.has(@servers[i].zone) {
        0
      } else {
        arc_length(@stretches[i], @clients, position, width)
      }) + @length_in_zone(next.zone, position, width, @servers.size)
  }
}

proof fn Ring.arc_is_covered(self, position: Int, width: Int) {
  require 0 <= position < @clients, 0 <= width <= @clients
  claim @stretches.sum(stretch => arc_length(stretch, @clients, position, width))
    == width * @total_weight

  @zones_are_covered([], position, width)
}

// The two pieces that `subset` looks at are the whole arc.
proof fn pieces_make_arc(stretch: Stretch, clients: Int, position: Int, width: Int) {
  require stretch.to <= stretch.slot_length * clients,
    0 <= position < clients,
    1 <= width <= clients

  spec slot_length = stretch.slot_length
  spec end = position + min(width, clients - position)
  spec wrapped_end = width - (end - position)
  claim arc_length(stretch, clients, position, width)
    == max(min(stretch.to, end * slot_length) - max(stretch.from, position * slot_length), 0)
      + max(min(stretch.to, wrapped_end * slot_length) - stretch.from, 0)
}
