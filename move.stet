part of rolz

// Returns a page that was stored with the sample `from`, or with none, as `compress` would store it
// with `to`, at the same level and window.
pub fn move_page(stored: [u8], from: Sample?, to: Sample?) -> List<u8> fails DecodeError {
  header = stream_header_in(stored) else fail :truncated
  write_again(stored, header.options, from, to)
}

// A few stored bytes can stand for megabytes, so the text is passed on a block at a time.
fn write_again(stored: [u8], options: Options, from: Sample?, to: Sample?) -> List<u8>
    fails DecodeError {
  var page = PageReader.new(stored, from), encoder = Encoder.new(options, to), out = List<u8>()
  while page.next() is some(text) { encoder.write(text, edit out) }
  encoder.finish(edit out)
  out
}

// Reads a stream that's all in memory. It's pushed in pieces, since a `Decoder` copies its input.
unique type PageReader { stored: [u8], pushed_size: Size = 0, decoder: Decoder }

fn PageReader.new(stored: [u8], sample: Sample?) -> PageReader {
  PageReader { stored, decoder: Decoder.new(system.no_limit, sample) }
}

// Returns the next block of text, or none once the stream has turned out to be whole.
fn PageReader.next(edit self) -> List<u8>? fails DecodeError {
  loop {
    if @decoder.next() is some(text) { return text }
    if @pushed_size == @stored.size { break }

    piece = @stored[@pushed_size..].first_items(frame.max_block_size)
    @decoder.push(piece)
    @pushed_size += piece.size
  }

  @decoder.expect_end()
  none
}
