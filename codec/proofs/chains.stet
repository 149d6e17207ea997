part of chains

proof fn pushes(head: u64, place: u16) {
  spec pushed = (head <<% 16) | u64(place)
  claim quarter(pushed, 0) == place and quarter(head, 3) == head >> 48
  claim quarter(pushed, 1) == quarter(head, 0)
  claim quarter(pushed, 2) == quarter(head, 1)
  claim quarter(pushed, 3) == quarter(head, 2)
}
