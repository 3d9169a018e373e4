// Why a walk through the sorted list stops at the first bad server, whatever order the list had.
part of subsets

// What's known of the list when the walk has got to item i without finding anything wrong.
proof fn walk_finds_first(servers: [Server], sorted: [Server], i: Int) {
  require is_permutation(sorted, servers), 0 <= i < sorted.size, is_well_formed(sorted[..i])
  require every k in 0..sorted.size {
    every j in 0..k { sorted[j].name <= sorted[k].name }
  }

  claim are_good_before(servers, sorted[i].name)
  claim if i > 0 and sorted[i - 1].name == sorted[i].name { is_repeated(servers, sorted[i].name) }
}
