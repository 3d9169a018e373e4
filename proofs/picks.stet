// Why picks come as often as the fractions say.
part of subsets

// Of the numbers below `total_parts`, as many give each server as it has parts.
pub proof fn Subset.parts_are_exact(self, server: Str) {
  claim range_list(0, @total_parts).count(part => @server_at(part) == server) == @parts_of(server)

  prove every part in 0..@total_parts {
    (@server_at(part) == server)
      == (@parts_before(server) <= part < @parts_before(server) + @parts_of(server))
  } by {
    @holds_one_run(server, @server_at(part), part)
  }

  @run_is_inside(server)
  size_of_range(@total_parts, @parts_before(server), @parts_before(server) + @parts_of(server))
}

// Of the 2^64 random numbers, the count that gives a server is its fraction of them, rounded up or
// down.
pub proof fn Subset.picks_are_fair(self, server: Str) {
  spec count = range_list(0, 1 << 64).count(n => @pick(u64(n)) == server)
  claim (count - 1) * @total_parts < @parts_of(server) * (1 << 64) < (count + 1) * @total_parts

  // They are the numbers from `first` up to `end`.
  from = @parts_before(server)
  to = from + @parts_of(server)
  first = (from * (1 << 64)).ceil_div(@total_parts)
  end = (to * (1 << 64)).ceil_div(@total_parts)
  @run_is_inside(server)
  prove every n in 0..1 << 64 { (@pick(u64(n)) == server) == (first <= n < end) } by {
    @holds_one_run(server, @pick(u64(n)), n * @total_parts / (1 << 64))
  }

  size_of_range(1 << 64, first, end)
  prove count == end - first
}

// Where a server's run of parts starts. One that isn't in the subset has an empty run there.
spec fn Subset.parts_before(self, server: Str) -> Int {
  @shares.sum(share => if share.server < server { share.parts } else { 0 })
}

proof fn Subset.run_is_inside(self, server: Str) {
  claim 0 <= @parts_before(server) and 0 <= @parts_of(server)
  claim @parts_before(server) + @parts_of(server) <= @total_parts
}

proof fn Subset.holds_one_run(self, server: Str, holder: Str, part: Int) {
  require @is_holder(holder, part)
  claim (holder == server) == (0 <= part - @parts_before(server) < parts_in(@shares, server))

  prove every i, share in @shares {
    @shares[..i].sum(each => each.parts) == @parts_before(share.server)
      and share.parts == parts_in(@shares, share.server)
  }

  prove 0 <= part - @parts_before(holder) < parts_in(@shares, holder)
  prove if holder < server {
    @parts_before(holder) + parts_in(@shares, holder) <= @parts_before(server)
  }

  prove if server < holder {
    @parts_before(server) + parts_in(@shares, server) <= @parts_before(holder)
  }
}

proof fn size_of_range(upto: Int, from: Int, to: Int) {
  require upto >= 0, 0 <= from <= to
  claim range_list(0, upto).count(n => from <= n < to) == min(upto, to) - min(upto, from)
  decreases upto

  if upto > 0 { size_of_range(upto - 1, from, to) }
}
