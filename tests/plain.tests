// A slow reader that's written from FORMAT.md, and shares no code with the package. It never drops
// text, and at each copy it also checks the writer's choice against every other slot.

import ./plain_model { Odds, Use, crc32, first_checksum, length_starts, slot_starts }

pub type Fault = malformed | out_of_window | other_context | cheaper_slot_missed

type RangeDecoder { bytes: List<u8>, taken: Int = 0, code: i128 = 0, range: i128 = 0 }

fn RangeDecoder.new(bytes: [u8]) -> RangeDecoder {
  var decoder = RangeDecoder { bytes }
  for _ in 0..8 { decoder.take_byte() }
  decoder.range = i128(u64.max_value())
  decoder
}

fn RangeDecoder.take_byte(edit self) {
  @code = @code * 256 + i128(@bytes.get(@taken) else 0)
  @range *= 256
  @taken += 1
}

fn RangeDecoder.point(self, total: Int) -> Int { Int(@code / (@range / i128(total))) }

fn RangeDecoder.narrow(edit self, start: Int, end: Int, total: Int) {
  if end > total { fail Fault.malformed }
  step = @range / i128(total)
  @code -= step * i128(start)
  @range = step * i128(end - start)
  while @range < 1 << 56 { @take_byte() }
}

fn RangeDecoder.number_below(edit self, total: Int) -> Int {
  number = @point(total)
  @narrow(number, number + 1, total)
  number
}

pub type Reader {
  depth: Int,
  window: Int,
  pub text: List<u8> = [],
  pub distances: List<Int> = [],  // How far back each copy reached.
  tables: Map<Int, List<Int>> = Map(),
  odds: Map<Use, Odds> = Map(),
  were_copies: (Bool, Bool) = (false, false),
}

// The sample has to be the one that the stream was written with.
pub fn read_stream(stream: [u8], sample: [u8] = []) -> Reader {
  if not stream.starts_with(if sample.is_empty() { "RLZ1" } else { "RLZS" }) {
    fail Fault.malformed
  }

  var at = if sample.is_empty() { 6 } else { 10 }
  if number_in(stream[6..at]) != crc32(0, sample) { fail Fault.malformed }

  var reader = Reader { depth: 8 << stream[4], window: 1 << stream[5] }
  var checksum = first_checksum(stream[..at], sample)
  reader.read_stored(sample)
  loop {
    size = number_in(stream[at..at + 3])
    kinds = stream[at + 13..][..number_in(stream[at + 3..at + 6])]
    details = stream[at + 13 + kinds.size..][..number_in(stream[at + 6..at + 9])]
    if kinds.size + details.size > size { fail Fault.malformed }
    if kinds.is_empty() {
      reader.read_stored(details)
    } else {
      reader.read_tokens(size, kinds, details)
    }

    checksum = crc32(checksum, reader.text.last_items(size))
    if checksum != number_in(stream[at + 9..at + 13]) { fail Fault.malformed }
    at += 13 + kinds.size + details.size
    if size < min(reader.window, 128 * 1024) { break }
  }

  if at != stream.size { fail Fault.malformed }
  reader.text.remove_range(0, sample.size)
  reader
}

fn number_in(bytes: [u8]) -> Int {
  var number = 0
  for byte in reverse bytes { number = number * 256 + byte }
  number
}

fn Reader.read_stored(edit self, bytes: [u8]) {
  for byte in bytes { @add(byte) }
  @odds = Map()
  @were_copies = (false, false)
}

fn Reader.read_tokens(edit self, size: Int, kind_bytes: [u8], detail_bytes: [u8]) {
  var kinds = RangeDecoder.new(kind_bytes), details = RangeDecoder.new(detail_bytes)
  end = @text.size + size
  while @text.size < end {
    before = @text.last() else 0
    kind = @symbol(edit kinds, 32, [
      :kind_after_byte(before),
      :kind_after_tokens(@were_copies.0, @were_copies.1),
    ])
    @were_copies = (@were_copies.1, kind >= 16)
    if kind < 16 {
      @add(
        u8(
          kind * 16
            + @symbol(edit details, 16, [:low_bits_after_byte(before, kind), :low_bits(kind)])
        )
      )
    } else {
      @read_copy(kind - 16, edit details)
    }
  }

  if @text.size != end { fail Fault.malformed }
  if kinds.taken != kind_bytes.size + 7 or details.taken != detail_bytes.size + 7 {
    fail Fault.malformed
  }
}

fn Reader.symbol(edit self, edit decoder: RangeDecoder, n: Int, choices: [Use]) -> Int {
  used = choices.map(choice => @odds.get(choice) else Odds.new(n))
  starts = List.filled_by(n + 1, k => used.sum(odds => odds.starts[k]).ceil_div(used.size))
  point = decoder.point(32768)
  symbol = starts[..n].find_last_where(start => start <= point) else fail Fault.malformed
  if point >= 32768 { fail Fault.malformed }
  decoder.narrow(starts[symbol], starts[symbol + 1], 32768)
  for choice in choices { @odds.get_or_insert(choice, Odds.new(n)).learn(symbol) }
  symbol
}

fn Reader.read_copy(edit self, length_group: Int, edit details: RangeDecoder) {
  slot_odds = @odds.get(:slot_group) else Odds.new(16)
  slot_group = @symbol(edit details, 16, [:slot_group])
  slot_count = slot_starts[slot_group + 1] - slot_starts[slot_group]
  length_count = length_starts[length_group + 1] - length_starts[length_group]
  number = details.number_below(length_count * slot_count)
  (length, slot) = (
    length_starts[length_group] + number / slot_count,
    slot_starts[slot_group] + number % slot_count,
  )

  at = @text.size
  places = @tables.get(@table_of(at)) else fail Fault.malformed
  source = places.get(slot) else fail Fault.malformed
  if at - source > @window { fail Fault.out_of_window }
  if @context(source) != @context(at) { fail Fault.other_context }
  for i in 0..length { @add(@text[source + i]) }
  @distances.push(at - source)

  for other, place in places {
    is_usable = at - place <= @window and @context(place) == @context(at)
    if is_usable and @text[place..place + length] == @text[at..] {
      (its_chance, chosen_chance) = (chance(slot_odds, other), chance(slot_odds, slot))
      if its_chance > chosen_chance or (its_chance == chosen_chance and other < slot) {
        fail Fault.cheaper_slot_missed
      }
    }
  }
}

// A slot's probability, out of 2^25. The likelier slot takes fewer bits.
fn chance(odds: Odds, slot: Int) -> Int {
  group = slot_starts.count(start => start <= slot) - 1
  (odds.starts[group + 1] - odds.starts[group]) * 1024
    / (slot_starts[group + 1] - slot_starts[group])
}

fn Reader.context(self, place: Int) -> Int {
  Int(@text.get(place - 2) else 0) + 256 * Int(@text.get(place - 1) else 0)
}

fn Reader.table_of(self, place: Int) -> Int {
  @context(place) * 0x9e37_79b1 % (1 << 32) / (1 << 20)
}

fn Reader.add(edit self, byte: u8) {
  (at, depth) = (@text.size, @depth)
  edit places = @tables.get_or_insert(@table_of(at), [])
  places.insert(0, at)
  places.truncate(depth)
  @text.push(byte)
}
