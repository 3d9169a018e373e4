// Why a walk through the sorted list stops at the first bad server, whatever order the list had.
part of subsets

// What's known of the list when the walk has got to item i without finding anything wrong.
proof fn walk_finds_first(servers: [Server], sorted: [Server], i: Int) {
  require is_permutation(sorted, servers), 0 <= i < sorted.size, is_well_formed(sorted[..i])
  require every k in 0..sorted.size {
    every j in 0..k { sorted[j].name <= sorted[k].name }
  }

  claim are_good_before(servers, sorted[i].name)
  claim if i > 0 and sorted[i - 1].name == sorted[i].name { is_repeated(servers, sorted[i].name) }

  prove every k, server in sorted {
    if server.name < sorted[i].name { server.weight >= 0 and not is_repeated(sorted, server.name) }
  } by {
    if server.name < sorted[i].name {
      prove k < i
      count_differs_at(sorted, k, other => other.name == server.name, _ => false)
    }
  }

  if i > 0 and sorted[i - 1].name == sorted[i].name { prove is_repeated(sorted, sorted[i].name) }
  blame_ignores_order(sorted, servers, sorted[i].name)
}

proof fn blame_ignores_order(a: [Server], b: [Server], name: Str) {
  require is_permutation(a, b)
  claim is_negative(a, name) == is_negative(b, name)
  claim is_repeated(a, name) == is_repeated(b, name)
  claim if are_good_before(a, name) { are_good_before(b, name) }

  prove every server in b { is_repeated(a, server.name) == is_repeated(b, server.name) }
}
