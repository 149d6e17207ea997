// The recent text. A writer and a reader each have one.

import ./contexts { Place, context_size }

// A place has 24 bits, which have to cover the window and all that piles up before it slides.
pub const max_window_size = 1 << 22

pub type WindowSize = Int where 1 <= it <= max_window_size

// The text before `at` has been coded, and each of its places recorded. A stream starts as if after
// two zero bytes, which can't be copied, and then its sample.
pub data Window { size: WindowSize, text: List<u8>, at: Place }

pub fn Window.new(size: WindowSize, sample: [u8] = []) -> Window {
  claim never panics
  claim result.size == size and result.starts_after(sample) and result.at <= context_size + size

  kept = sample.last_items(context_size + size)
  var text = List.filled(min(context_size, context_size + size - kept.size), u8(0))
  text.extend(kept)
  Window { size, at: text.size, text }
}

// Keeps all of the sample, so that its places are those that were prepared.
pub fn Window.keeping_all(size: WindowSize, sample: [u8]) -> Window {
  proved require sample.size <= max_window_size
  claim never panics
  claim result.size == size and result.starts_after(sample) and result.text == [0, 0] + sample

  Window { size, text: concat([[u8(0); context_size], sample]), at: context_size + sample.size }
}

// Whether it has just the sample, or as much of that as a copy can reach.
pub spec fn Window.starts_after(self, sample: [u8]) -> Bool {
  context_size <= @at == @text.size and @is_tail_of([0, 0] + sample, context_size + sample.size)
}

// Whether this is the earlier window after a block of `size` bytes, less any text that it no longer
// needs.
pub spec fn Window.has_moved_on(self, earlier: Window, size: Int) -> Bool {
  dropped = earlier.at + size - @at
  0 <= dropped <= earlier.text.size
    and @text == earlier.text[dropped..]
    and (dropped == 0 or @at - size >= context_size + @size)
}

// Whether the coded text is the end of `history[..position]`, with at least a window of it.
pub spec fn Window.is_tail_of(self, history: [u8], position: Int) -> Bool {
  dropped = position - @at
  (dropped == 0 or (dropped > 0 and @at >= context_size + @size))
    and @at <= @text.size
    and position <= history.size
    and every i in 0..@at { @text[i] == history[i + dropped] }
}

// How much text has been added and not yet coded.
pub fn Window.waiting_size(self) -> Int { @text.size - @at }

// The places that one block covers.
pub data Block { start: Place, end: Place, window_size: WindowSize }

// Moves `at` past the next `size` bytes, which the caller is about to code.
pub fn Window.next_block(edit self, size: Size) -> Block {
  block = Block { start: @at, end: @at + size, window_size: @size }
  @at = block.end
  block
}

// The first place that a copy to `place` may start from. It's never `nowhere`.
pub inline fn oldest_for(place: Place, window_size: WindowSize) -> Place {
  claim place - result <= window_size and result >= context_size
  claim result == context_size or place - result == window_size

  max(place - window_size, context_size)
}

pub spec fn most_kept(window_size: Int, place_count: Int) -> Int {
  context_size + window_size + max(window_size / 4, place_count)
}

// Drops the text that has left the window, once there's enough of it to pay for moving the rest and
// visiting all the places in the tables. Returns how many bytes it dropped, for the tables to
// follow.
pub fn Window.slide(edit self, place_count: Size) -> Place? {
  require @at <= @text.size
  claim never panics
  claim @size == old @size
  claim @text == (old @text)[(result else 0)..] and @at == old @at - (result else 0)

  // It keeps the window and the context before that, and not much more.
  claim @at >= min(old @at, context_size + @size)
  claim @at <= most_kept(@size, place_count)

  unused = oldest_for(@at, @size) - context_size
  if unused < max(@size / 4, place_count) { return none }

  @text.remove_range(0, unused)
  @at -= unused
  unused
}
