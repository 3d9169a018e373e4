// The zones of a subset's shares. Only this module knows how they're stored.

pub type ZoneList {
  // Every zone that was pushed, in order. It's only here for claims, and takes no memory.
  pub readonly items: ProofOnly<List<Text>>,
  // Whether the list's maker promised that its zones would all be the same. Then just the first is
  // stored, since copying or even comparing the others would slow down a ring of one zone.
  pub readonly is_one_zone: Bool,
  stored: List<Text>,
}
  claim @stored.size == if @is_one_zone { min(@items.size, 1) } else { @items.size }
  claim every i, zone in @items {
    zone == @stored[if @is_one_zone { 0 } else { i }]
  }

pub fn ZoneList.new(is_one_zone: Bool) -> ZoneList {
  ZoneList { items: proof_only([]), is_one_zone, stored: [] }
}

pub fn ZoneList.at(self, i: Int) -> Str {
  proved require 0 <= i < @items.size
  claim result == @items[i]

  @stored[if @is_one_zone { 0 } else { i }]
}

pub fn ZoneList.push(edit self, zone: Str) {
  proved require if @is_one_zone and @items.size > 0 { zone == @items[0] }
  claim @items == old @items + [zone]

  if not @is_one_zone or @stored.is_empty() { @stored.push(zone) }
  @items = proof_only(@items + [zone])
}
