// Why picks come as often as the fractions say.
part of subsets

// Of the numbers below `total_parts`, as many give each server as it has parts.
pub proof fn Subset.parts_are_exact(self, server: Str) {
  claim range_list(0, @total_parts).count(part => @server_at(part) == server) == @parts_of(server)

  prove every part in 0..@total_parts {
    (@server_at(part) == server)
      == (@parts_before(server) <= part < @parts_before(server) + @parts_of(server))
  } by {
    @holds_one_run(server, @server_at(part), part)
  }

  @run_is_inside(server)
  size_of_range(@total_parts, @parts_before(server), @parts_before(server) + @parts_of(server))
}

// Of the 2^64 random numbers, the count that gives a server is its fraction of them, rounded up or
// down.
pub proof fn Subset.picks_are_fair(self, server: Str) {
  spec count = range_list(0, 1 << 64).count(n => @pick(u64(n)) == server)
  claim (count - 1) * @total_parts < @parts_of(server) * (1 << 64) < (count + 1) * @total_parts

  // They are the numbers that are spread to those from `first` up to `end`.
  from = @parts_before(server)
  to = from + @parts_of(server)
  first = (from * (1 << 64)).ceil_div(@total_parts)
  end = (to * (1 << 64)).ceil_div(@total_parts)
  @run_is_inside(server)
  prove every n in 0..1 << 64 { (@pick(u64(n)) == server) == (first <= spread(u64(n)) < end) } by {
    @holds_one_run(server, @pick(u64(n)), spread(u64(n)) * @total_parts / (1 << 64))
  }

  spread_keeps_counts(first, end)
}

// Where a server's run of parts starts. One that isn't in the subset has an empty run there.
spec fn Subset.parts_before(self, server: Str) -> Int {
  @shares.sum(share => if share.server < server { share.parts } else { 0 })
}

proof fn Subset.run_is_inside(self, server: Str) {
  claim 0 <= @parts_before(server) and 0 <= @parts_of(server)
  claim @parts_before(server) + @parts_of(server) <= @total_parts
}

proof fn Subset.holds_one_run(self, server: Str, holder: Str, part: Int) {
  require @is_holder(holder, part)
  claim (holder == server) == (0 <= part - @parts_before(server) < parts_in(@shares, server))

  prove every i, share in @shares {
    @shares[..i].sum(each => each.parts) == @parts_before(share.server)
      and share.parts == parts_in(@shares, share.server)
  }

  prove 0 <= part - @parts_before(holder) < parts_in(@shares, holder)
  prove if holder < server {
    @parts_before(holder) + parts_in(@shares, holder) <= @parts_before(server)
  }

  prove if server < holder {
    @parts_before(server) + parts_in(@shares, server) <= @parts_before(holder)
  }
}

proof fn size_of_range(upto: Int, from: Int, to: Int) {
  require upto >= 0, 0 <= from <= to
  claim range_list(0, upto).count(n => from <= n < to) == min(upto, to) - min(upto, from)
  decreases upto

  if upto > 0 { size_of_range(upto - 1, from, to) }
}

// As many numbers are spread into a range as it has room for.
proof fn spread_keeps_counts(from: Int, to: Int) {
  require 0 <= from <= to <= 1 << 64
  claim range_list(0, 1 << 64).count(n => from <= spread(u64(n)) < to) == to - from
  decreases to

  if from < to {
    spread_keeps_counts(from, to - 1)
    last = u64(to - 1)
    prove every n in 0..1 << 64 { (spread(u64(n)) == last) == (n == unspread(last)) } by {
      spread_is_undone(u64(n))
    }

    count_differs_at(
      range_list(0, 1 << 64),
      Int(unspread(last)),
      n => from <= spread(u64(n)) < to,
      n => from <= spread(u64(n)) < to - 1,
    )
  }
}

// Multiplying by this undoes multiplying by `golden_step`.
const step_back: u64 = 0xf1de_83e1_9937_733d

spec fn unspread(number: u64) -> u64 { number *% step_back }

proof fn spread_is_undone(number: u64) {
  claim unspread(spread(number)) == number and spread(unspread(number)) == number

  factors_cancel(number, golden_step, step_back)
  factors_cancel(number, step_back, golden_step)
}

proof fn factors_cancel(n: u64, a: u64, b: u64) {
  require a *% b == 1
  claim (n *% a) *% b == n

  // Both products only lose multiples of 2^64 when they wrap.
  spec laps = n * a / (1 << 64)
  spec more = a * b / (1 << 64)
  prove n *% a == n * a - laps * (1 << 64)
  prove (n *% a) * b == n + (n * more - laps * b) * (1 << 64)
}
