// Why sorting the list and dropping its repeats leaves the first entry for each name.
part of subsets

proof fn dedup_leaves_each_name(sorted: [Server]) {
  require is_sorted_by_name(sorted)

  spec kept = sorted.deduped_by(server => server.name[..])
  claim is_sorted_by_name(kept) and has_distinct_names(kept) and has_each_name_of(kept, sorted)

  if sorted.size > 0 { dedup_leaves_each_name(sorted[..sorted.size - 1]) }
}

// With no conflicts, an entry that takes traffic equals the first for its name.
proof fn active_are_first_entries(active: [Server], servers: [Server]) {
  require has_no_bad_server(servers), has_distinct_names(active), are_active_of(active, servers)

  spec distinct = first_entries(servers)
  spec positive = distinct.filter(server => server.weight > 0)
  claim has_no_negative_weight(distinct) and is_permutation(active, positive)

  prove are_active_of(active, distinct)
  prove every server in active + positive {
    active.count_of(server) == positive.count_of(server)
  } by {
    // Neither list has a server twice, so it only matters that they have the same ones.
    is_listed_once(active, server)
    is_listed_once(distinct, server)
  }
}

proof fn is_listed_once(servers: [Server], server: Server) {
  require has_distinct_names(servers)
  claim servers.count_of(server) == if servers.has(server) { 1 } else { 0 }
}
