// The recent text, and the tables of places in it. A writer and a reader each have one.

import ./tables { Context, Depth, Place, Tables }

pub const context_size = 2

// A place has 24 bits, which have to cover the window and all that piles up before it slides.
pub const max_window_size = 1 << 22

pub type WindowSize = Int where 1 <= it <= max_window_size

// The text before `at` has been coded, and each of its places recorded. A stream starts as if after
// two zero bytes, which can't be copied.
pub data Window { size: WindowSize, text: List<u8>, at: Place, tables: Tables }

pub fn Window.new(size: WindowSize, depth: Depth) -> Window {
  Window {
    size,
    text: List.filled(context_size, u8(0)),
    at: context_size,
    tables: Tables.new(depth),
  }
}

pub inline fn Window.context_at(self, place: Place) -> Context {
  @text.load_le16(place - context_size)
}

// The first place that a copy to `place` may start from. It's never `nowhere`.
pub inline fn Window.oldest_for(self, place: Place) -> Place {
  claim place - result <= @size and result >= context_size

  max(place - @size, context_size)
}

// Drops the text that has left the window, once there's enough of it to pay for moving the rest and
// visiting every entry. No slot that can still be named changes its number or its text.
pub fn Window.slide(edit self) {
  unused = @oldest_for(@at) - context_size
  if unused < max(@size, @tables.size()) { return }

  @text.remove_range(0, unused)
  @tables.drop_text(unused)
  @at -= unused
}
