// Why no client gets many more servers than it asked for, unless the weights are very uneven or the
// zones are many.
part of subsets

// The arcs are together at most one slot on each circle longer than a run of the heaviest servers
// that's one short of the minimum, and all but two of each zone's servers lie wholly inside them.
pub proof fn Ring.reaches_few(self, position: Int, zones: [Text], lightest: Int, heaviest: Int) {
  require 0 <= position < @clients, lightest >= 1
  require every server in @servers {
    lightest <= server.weight <= heaviest and zones.has(server.zone)
  }

  claim (@servers_reached(position) - 2 * zones.size) * lightest * @clients
    < @total_weight + max(@minimum - 1, 0) * heaviest * @clients

  shortest = lightest * @clients
  longest = heaviest * @clients
  prove every i, stretch in @stretches { shortest <= stretch.to - stretch.from <= longest } by {
    prove lightest <= @servers[i].weight <= heaviest
  }

  if @width > 1 {
    prove every other in 0..@clients {
      (@width - 1) * @total_weight
        <= servers_reached(@stretches, @clients, other, @width - 1) * longest
    } by {
      @arc_is_covered(other, @width - 1)
      length_is_at_most(@stretches, @clients, other, @width - 1, longest)
    }

    prove not is_wide_enough(@stretches, @clients, @width - 1, @minimum)
    prove (@width - 1) * @total_weight <= (@minimum - 1) * longest
  }

  @count_in_zones(zones, position, shortest)
  prove zones.has(@servers[0].zone)
  prove range_list(0, @servers.size)
      .count(i => zones.has(@servers[i].zone) and @length_in_arc(i, position) > 0)
    == @servers_reached(position)
  prove @servers.sum(server => if zones.has(server.zone) { server.weight } else { 0 })
    == @total_weight
  prove (@servers_reached(position) - 2 * zones.size) * shortest < @width * @total_weight
}

proof fn length_is_at_most(
  stretches: [Stretch],
  clients: Int,
  position: Int,
  width: Int,
  longest: Int,
) {
  require 0 <= width <= clients, every stretch in stretches { stretch.to - stretch.from <= longest }
  claim stretches.sum(stretch => arc_length(stretch, clients, position, width))
    <= servers_reached(stretches, clients, position, width) * longest
  decreases stretches.size

  if stretches.last() is some(last) {
    length_is_at_most(stretches[..stretches.size - 1], clients, position, width, longest)
  }
}

// Adds up the limit of each zone.
proof fn Ring.count_in_zones(self, zones: [Text], position: Int, shortest: Int) {
  require 0 <= position < @clients, shortest >= 1
  require every stretch in @stretches { shortest <= stretch.to - stretch.from }

  spec reached = range_list(0, @servers.size)
    .count(i => zones.has(@servers[i].zone) and @length_in_arc(i, position) > 0)
  spec weight = @servers.sum(server => if zones.has(server.zone) { server.weight } else { 0 })
  claim (reached - 2 * zones.size) * shortest + zones.size <= @width * weight

  decreases zones.size

  if zones.last() is some(zone) {
    others = zones[..zones.size - 1]
    @count_in_zones(others, position, shortest)
    prove every server in @servers {
      zones.has(server.zone) == (others.has(server.zone) or server.zone == zone)
    }

    in_others = range_list(0, @servers.size)
      .count(i => others.has(@servers[i].zone) and @length_in_arc(i, position) > 0)
    weight_of_others =
      @servers.sum(server => if others.has(server.zone) { server.weight } else { 0 })
    if others.has(zone) {
      prove reached == in_others and weight == weight_of_others
    } else {
      in_zone = range_list(0, @servers.size)
        .count(i => @servers[i].zone == zone and @length_in_arc(i, position) > 0)
      @count_in_zone(zone, position, shortest, @servers.size)
      @zone_is_covered(zone, position, @width)
      prove (in_zone - 2) * shortest < @width * weight_in(@servers, zone)
      prove reached == in_others + in_zone
      prove weight == weight_of_others + weight_in(@servers, zone)
    }
  }
}

// Compares the length of an arc that's on a zone's servers among the first `upto` with how many of
// them it reaches. Each end of the arc can cut one server short.
proof fn Ring.count_in_zone(self, zone: Str, position: Int, shortest: Int, upto: Int) {
  require 0 <= position < @clients, shortest >= 1, 0 <= upto <= @servers.size
  require every stretch in @stretches { shortest <= stretch.to - stretch.from }

  spec slot_length = weight_in(@servers, zone)
  spec point = weight_in(@servers[..upto], zone) * @clients
  spec end = (position + @width) * slot_length
  spec lap = slot_length * @clients
  spec reached =
    range_list(0, upto).count(i => @servers[i].zone == zone and @length_in_arc(i, position) > 0)
  spec cuts =
    Int(position * slot_length < point) + Int((if end < lap { end } else { end - lap }) < point)

  claim @length_in_zone(zone, position, @width, upto) >= reached * shortest - cuts * (shortest - 1)

  decreases upto

  weight_in_grows(@servers, zone, max(upto - 1, 0))
  if upto > 0 { @count_in_zone(zone, position, shortest, upto - 1) }
}
