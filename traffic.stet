// What a client does with its subset: dividing its traffic, picking servers and connecting.
part of subsets

// A server gets exactly `parts / total_parts` of a client's traffic.
pub data Share { server: Text, parts: Int }

// One client's servers, and how it divides its traffic among them.
pub type Subset {
  // In order of name. Each has at least one part.
  pub readonly shares: List<Share>,
  // The denominator of the fractions, which is the same for all of a ring's clients that leave out
  // the same zones.
  pub readonly total_parts: Int,
  // The running totals of the parts, for a binary search.
  ends: List<Int>,
  // The zone of each share.
  zones: ZoneList,
}
  // The fractions add up to exactly one.
  claim @total_parts >= 1 and @shares.sum(share => share.parts) == @total_parts
  claim are_distinct_shares(@shares)
  claim are_running_totals(@ends, @shares)
  claim @zones.items.size == @shares.size

fn subset_of(take shares: List<Share>, take zones: ZoneList) -> Subset {
  proved require are_distinct_shares(shares)
  proved require 1 <= shares.sum(share => share.parts) <= Int.max_value()
  proved require zones.items.size == shares.size
  claim result.shares == old shares and result.zones == old zones

  var total_parts = 0, ends = List<Int>()
  ends.reserve(shares.size)
  for share in shares {
    total_parts += share.parts
    ends.push(total_parts)
  }

  Subset { shares, total_parts, ends, zones }
}

// Returns the servers' names, in order.
pub fn Subset.servers(self) -> List<Text> {
  claim terminates
  claim every name: Text { result.has(name) == @includes(name) }
  claim are_in_order(result)

  @shares.map(share => share.server)
}

// A scan beats a binary search in a small subset. For a short name that isn't there, it does so up
// to about this size.
const most_to_scan = 128

// Returns the numerator of a server's fraction, which is 0 if it isn't one of this client's.
pub fn Subset.parts_of(self, server: Str) -> Int {
  claim terminates
  claim result == parts_in(@shares, server)

  if @shares.size <= most_to_scan {
    return @shares.first_where(share => share.server == server)?.parts else 0
  }

  at = @index_of(server) else return 0
  @shares[at].parts
}

// Returns a server's zone, or none if it isn't one of this client's.
pub fn Subset.zone_of(self, server: Str) -> Str? {
  claim terminates
  claim (result is not none) == @includes(server)
  claim if result is some(zone) { @has_in_zone(server, zone) }

  @zones.at(try @index_of(server))
}

// Returns where a server is in `shares`, by a binary search.
fn Subset.index_of(self, server: Str) -> Int? {
  at = @shares.partition_point(share => share.server < server)
  if at == @shares.size or @shares[at].server != server { return none }
  at
}

// Returns this subset without the zones that are down, given in any order. The other servers keep
// their parts, so it needs no new connection. Keep the original, for when a zone returns.
pub fn Subset.without(self, down: [Text]) -> Subset fails Problem {
  claim terminates
  claim succeeds == any share in @shares { not @is_down(share.server, down) }
  claim if fails problem { problem == :every_zone_down }
  claim if succeeds {
    result.shares == @shares.filter(share => not @is_down(share.server, down))
  }

  claim if succeeds {
    every name: Text {
      every zone: Text {
        result.has_in_zone(name, zone) == (@has_in_zone(name, zone) and not down.has(zone))
      }
    }
  }

  down_zones = Set.of(down)
  var shares = List<Share>(), zones = ZoneList(@zones.is_one_zone)
  for i, share in @shares {
    invariant shares == @shares[..i].filter(each => not @is_down(each.server, down))
    invariant zones.items.size == shares.size
    invariant every k, kept in shares { @has_in_zone(kept.server, zones.items[k]) }

    zone = @zones.at(i)
    if not down_zones.has(zone) {
      shares.push(share)
      zones.push(zone)
    }
  }

  if shares.is_empty() { fail :every_zone_down }
  subset_of(shares, zones)
}

// Picks the server for a request, given a number that's drawn evenly from a range. The size of the
// range times the subset's smallest fraction has to be far more than one, so use 64 random bits.
// Each server's chance is then within 2^-64 of its fraction (proofs/picks.stet).
pub fn Subset.pick(self, random: u64) -> Str {
  claim terminates
  claim never allocates
  claim @includes(result)
  claim @is_holder(result, spread(random) * @total_parts / (1 << 64))

  @server_at(Int(spread(random).mul_high(u64(@total_parts))))
}

// 2^64 divided by the golden ratio. It's odd, so no two numbers give the same product.
const golden_step: u64 = 0x9e37_79b9_7f4a_7c15

// Spreads any range of numbers evenly over all 64 bits. It's the high ones that choose a server,
// and in a 32-bit random number those are always 0.
fn spread(number: u64) -> u64 { number *% golden_step }

// Returns the server that has one of the parts, which are numbered from 0 in the order of `shares`.
// If `part` is drawn evenly from 0..total_parts, each server's chance is exactly its fraction.
pub fn Subset.server_at(self, part: Int) -> Str {
  require 0 <= part < @total_parts
  claim terminates
  claim @is_holder(result, part)

  @shares[@ends.partition_point(end => end <= part)].server
}

// The connections to open and to close. Open first, so that there's always somewhere to send.
pub data Changes { open: List<Text>, close: List<Text> }

// Lists what takes a client from the connections that it has to this subset's. After a resize, pass
// the old subset's `servers()`, or the connections that are really open, in any order. A server
// whose fraction has only changed keeps its connection.
pub fn Subset.changes_from(self, connected: [Text]) -> Changes {
  claim terminates
  claim every name: Text {
    result.open.has(name) == (@includes(name) and not connected.has(name))
  }

  claim every name: Text {
    result.close.has(name) == (connected.has(name) and not @includes(name))
  }

  claim has_no_repeats(result.open) and has_no_repeats(result.close)
  claim are_in_order(result.open) and keep_order_of(result.close, connected)

  wanted = @servers()
  Changes { open: missing_from(connected, wanted), close: missing_from(wanted, connected) }
}

// Returns each of the candidates that isn't in `names`, once.
fn missing_from(names: [Text], candidates: [Text]) -> List<Text> {
  claim every name: Text {
    result.has(name) == (candidates.has(name) and not names.has(name))
  }

  claim has_no_repeats(result) and keep_order_of(result, candidates)
  claim if are_in_order(candidates) { are_in_order(result) }

  var seen = Set.of(names), missing = List<Text>()
  for at, name in candidates {
    // `missing` is the answer for the candidates so far, in their order.
    invariant every other: Text {
      missing.has(other) == (candidates[..at].has(other) and not names.has(other))
    }

    invariant every other: Text { seen.has(other) == (names.has(other) or missing.has(other)) }

    if seen.add(name) { missing.push(name) }
  }

  missing
}

// The claims above are written in terms of these definitions, which are never compiled.

// Each share is positive, and the servers are in order of name with none repeated.
spec fn are_distinct_shares(shares: [Share]) -> Bool {
  every i, share in shares {
    share.parts > 0 and every j in 0..i { shares[j].server < share.server }
  }
}

pub spec fn parts_in(shares: [Share], server: Str) -> Int {
  shares.sum(share => if share.server == server { share.parts } else { 0 })
}

spec fn are_running_totals(ends: [Int], shares: [Share]) -> Bool {
  ends.size == shares.size
    and every i, end in ends { end == shares[..i + 1].sum(share => share.parts) }
}

// Whether this server's run of parts is the one that includes `part`.
pub spec fn Subset.is_holder(self, server: Str, part: Int) -> Bool {
  any i, share in @shares {
    share.server == server and 0 <= part - @shares[..i].sum(each => each.parts) < share.parts
  }
}

pub spec fn Subset.includes(self, server: Str) -> Bool {
  any share in @shares { share.server == server }
}

pub spec fn Subset.has_in_zone(self, server: Str, zone: Str) -> Bool {
  any i, share in @shares { share.server == server and @zones.items[i] == zone }
}

// Whether this is one of the subset's servers, and is in one of those zones.
pub spec fn Subset.is_down(self, server: Str, down: [Text]) -> Bool {
  any zone in down { @has_in_zone(server, zone) }
}

pub spec fn has_no_repeats(names: [Text]) -> Bool {
  every i, name in names {
    every j in 0..i { names[j] != name }
  }
}

pub spec fn are_in_order(names: [Text]) -> Bool {
  every i, name in names {
    every j in 0..i { names[j] < name }
  }
}

// Whether the names come in the order in which `given` first has each of them.
pub spec fn keep_order_of(names: [Text], given: [Text]) -> Bool {
  every i, name in names {
    every j in 0..i {
      (given.find(names[j]) else given.size) < (given.find(name) else 0)
    }
  }
}
