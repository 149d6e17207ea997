// A slow writer that shares no code with the package, which has to write exactly the same bytes.
// It never drops text, and it tries every slot at every place.

import ./plain_model { Odds, Use, crc32, first_checksum, length_starts, slot_starts }

// Costs and gains are in 32768ths of a bit.
const bit = 32768

// The output is `bytes` and then the 64 bits of `low`, as one long number.
type RangeEncoder { bytes: List<u8> = [], low: i128 = 0, range: i128 = (1 << 64) - 1 }

fn RangeEncoder.add(edit self, amount: i128) {
  @low += amount
  var carry = Int(@low / (1 << 64)), at = @bytes.size
  @low %= 1 << 64
  while carry > 0 {
    at -= 1
    (@bytes[at], carry) = (u8((carry + @bytes[at]) % 256), (carry + @bytes[at]) / 256)
  }
}

fn RangeEncoder.shift(edit self) {
  @bytes.push(u8(@low / (1 << 56)))
  @low = @low % (1 << 56) * 256
  @range *= 256
}

fn RangeEncoder.narrow(edit self, start: Int, end: Int, total: Int) {
  step = @range / i128(total)
  @add(step * i128(start))
  @range = step * i128(end - start)
  while @range < 1 << 56 { @shift() }
}

fn RangeEncoder.finish(take self) -> List<u8> {
  @add((1 << 56) - 1)
  @shift()
  @bytes
}

type Choice { slot: Int, length: Int, gain: Int }

type Writer {
  depth: Int,
  window: Int,
  text: List<u8>,
  at: Int = 0,
  tables: Map<Int, List<Int>> = Map(),
  odds: Map<Use, Odds> = Map(),
  were_copies: (Bool, Bool) = (false, false),
}

pub fn write_stream(text: [u8], level: Int, window_bits: Int, sample: [u8] = []) -> List<u8> {
  var writer = Writer { depth: 8 << level, window: 1 << window_bits, text: concat([sample, text]) }
  for _ in sample { writer.pass() }

  var stream =
    concat([if sample.is_empty() { "RLZ1" } else { "RLZS" }, [u8(level), u8(window_bits)]])
  if not sample.is_empty() { stream.put_le32(u32(crc32(0, sample))) }
  var checksum = first_checksum(stream, sample)
  full_size = min(writer.window, 128 * 1024)
  for start in 0..=text.size by full_size {
    block = text[start..].first_items(full_size)
    var (kinds, details) = writer.write_tokens(sample.size + start + block.size)
    if kinds.size + details.size >= block.size {
      (kinds, details) = ([], block)
      (writer.odds, writer.were_copies) = (Map(), (false, false))
    }

    checksum = crc32(checksum, block)
    for size in [block.size, kinds.size, details.size] { stream.extend(u32(size).le_bytes()[..3]) }
    stream.extend(concat([u32(checksum).le_bytes(), kinds, details]))
  }

  stream
}

fn Writer.write_tokens(edit self, end: Int) -> (List<u8>, List<u8>) {
  var kinds = RangeEncoder {}, details = RangeEncoder {}
  while @at < end {
    before = @text.get(@at - 1) else 0
    byte = Int(@text[@at])
    choice = @best_copy(end)
    @pass()

    // A copy is put off by one literal if that leads to a better one.
    if choice is some(here) and (@best_copy(end)?.gain else 0) <= here.gain {
      length_group = group_of(length_starts, here.length)
      slot_group = group_of(slot_starts, here.slot)
      @kind(edit kinds, before, 16 + length_group)
      @symbol(edit details, 16, [:slot_group], slot_group)

      slot_count = slot_starts[slot_group + 1] - slot_starts[slot_group]
      length_count = length_starts[length_group + 1] - length_starts[length_group]
      number = (here.length - length_starts[length_group]) * slot_count
        + here.slot
        - slot_starts[slot_group]
      details.narrow(number, number + 1, length_count * slot_count)
      for _ in 1..here.length { @pass() }
    } else {
      @kind(edit kinds, before, byte / 16)
      choices = [Use.low_bits_after_byte(before, byte / 16), :low_bits(byte / 16)]
      @symbol(edit details, 16, choices, byte % 16)
    }
  }

  (kinds.finish(), details.finish())
}

fn group_of(starts: [Int], number: Int) -> Int { starts.count(start => start <= number) - 1 }

// Each byte of a copy gains 4 bits, and its slot costs some. Between equal gains, the newer wins.
fn Writer.best_copy(self, end: Int) -> Choice? {
  var best: Choice? = none
  for slot, place in try @tables.get(@table_of(@at)) {
    if @at - place > @window or @context(place) != @context(@at) { continue }
    length = @text[place..].common_prefix(@text[@at..end].first_items(4364)).size
    if length < 3 { continue }
    gain = length * 4 * bit - @cost(slot)
    if gain > (best?.gain else 0) { best = Choice { slot, length, gain } }
  }

  best
}

fn Writer.cost(self, slot: Int) -> Int {
  odds = @odds.get(:slot_group) else Odds.new(16)
  group = group_of(slot_starts, slot)
  members = slot_starts[group + 1] - slot_starts[group]
  rough_logarithm(32768 * members) - rough_logarithm(odds.starts[group + 1] - odds.starts[group])
}

// The base 2 logarithm, on a straight line between each two powers of two.
fn rough_logarithm(number: Int) -> Int {
  whole = number.bit_width() - 1
  whole * bit + (number - (1 << whole)) * bit / (1 << whole)
}

fn Writer.kind(edit self, edit encoder: RangeEncoder, before: u8, kind: Int) {
  choices = [Use.kind_after_byte(before), :kind_after_tokens(@were_copies.0, @were_copies.1)]
  @symbol(edit encoder, 32, choices, kind)
  @were_copies = (@were_copies.1, kind >= 16)
}

fn Writer.symbol(edit self, edit encoder: RangeEncoder, n: Int, choices: [Use], symbol: Int) {
  var start = 0, end = 0
  for choice in choices {
    edit odds = @odds.get_or_insert_by(choice, () => Odds.new(n))
    start += odds.starts[symbol]
    end += odds.starts[symbol + 1]
    odds.learn(symbol)
  }

  encoder.narrow(start.ceil_div(choices.size), end.ceil_div(choices.size), 32768)
}

fn Writer.context(self, place: Int) -> Int {
  Int(@text.get(place - 2) else 0) + 256 * Int(@text.get(place - 1) else 0)
}

fn Writer.table_of(self, place: Int) -> Int {
  @context(place) * 0x9e37_79b1 % (1 << 32) / (1 << 20)
}

// Records the current place, and moves on to the next.
fn Writer.pass(edit self) {
  (at, depth) = (@at, @depth)
  edit places = @tables.get_or_insert(@table_of(at), [])
  places.insert(0, at)
  places.truncate(depth)
  @at += 1
}
