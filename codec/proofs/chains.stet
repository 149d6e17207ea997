part of chains

proof fn empty_head(links: [u16], slot: Int) {
  require links.size > 0, links[nowhere] == nowhere
  decreases max(slot, 0)
  claim followed(links, 0, slot) == nowhere

  if slot >= 4 { empty_head(links, slot - 4) }
}

proof fn pushes(head: u64, place: u16) {
  spec pushed = (head <<% 16) | u64(place)
  claim quarter(pushed, 0) == place and quarter(head, 3) == head >> 48
  claim quarter(pushed, 1) == quarter(head, 0)
  claim quarter(pushed, 2) == quarter(head, 1)
  claim quarter(pushed, 3) == quarter(head, 2)
}

// No chain reaches a new place, so setting its link changes none of them.
proof fn ignores_unused(links: [u16], head: u64, slot: Int, place: Int, link: u16) {
  require 0 < place < links.size, slot >= 0
  require every other in links { other < place }
  require every k in 0..4 { quarter(head, k) < place }
  decreases slot
  claim 0 <= followed(links, head, slot) < place
  claim followed(links.with_item_at(place, link), head, slot) == followed(links, head, slot)

  if slot >= 4 { ignores_unused(links, head, slot - 4, place, link) }
}

proof fn moves_up(links: [u16], head: u64, pushed: u64, slot: Int) {
  require slot >= 1, quarter(pushed, 0) < links.size, links[quarter(pushed, 0)] == quarter(head, 3)
  require every k in 1..4 { quarter(pushed, k) == quarter(head, k - 1) }
  decreases slot
  claim followed(links, pushed, slot) == followed(links, head, slot - 1)

  if slot > 4 { moves_up(links, head, pushed, slot - 4) }
}
