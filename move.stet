part of rolz

// Returns a page that was stored with the sample `from`, or with none, as `compress` would store it
// with `to`, at the same level and window. A page that already has `to` comes back as it is. Any
// page is read to its end, so one that's cut or damaged fails as it does in `decompress`.
pub fn move_page(stored: [u8], from: Sample?, to: Sample?) -> List<u8> fails DecodeError {
  header = stream_header_in(stored) else fail :truncated
  if is_already_moved(stored, header, from, to) { return copy stored }
  write_again(stored, header.options, from, to)
}

// The id alone can't settle this. The page may be damaged, or the old sample may have the same id,
// and the caller is about to throw that one away.
fn is_already_moved(stored: [u8], header: frame.StreamHeader, from: Sample?, to: Sample?) -> Bool
    fails DecodeError {
  if header.sample_id != id_in_header(to) { return false }

  read_through(stored, to) catch error {
    // A wrong sample that has the right id shows as damage to the first block.
    if error == :damaged(header.size()) and header.sample_id == id_in_header(from) { return false }
    fail error
  }

  true
}

// This isn't `sample?.id`, since an empty sample's is 0, which a real one's can be too.
fn id_in_header(sample: Sample?) -> u32? { sample?.prepared?.label.id }

fn read_through(stored: [u8], sample: Sample?) fails DecodeError {
  var page = PageReader.new(stored, sample)
  while page.next() is not none {}
}

// A few stored bytes can stand for megabytes, so the text is passed on a block at a time.
fn write_again(stored: [u8], options: Options, from: Sample?, to: Sample?) -> List<u8>
    fails DecodeError {
  var page = PageReader.new(stored, from), encoder = Encoder.new(options, to), out = List<u8>()
  while page.next() is some(text) { encoder.write(text, edit out) }
  encoder.finish(edit out)
  out
}

// Reads a stream that's all in memory. It's pushed in pieces, since a `Decoder` copies its input.
unique type PageReader { stored: [u8], pushed_size: Size = 0, decoder: Decoder }

fn PageReader.new(stored: [u8], sample: Sample?) -> PageReader {
  PageReader { stored, decoder: Decoder.new(system.no_limit, sample) }
}

// Returns the next block of text, or none once the stream has turned out to be whole.
fn PageReader.next(edit self) -> List<u8>? fails DecodeError {
  loop {
    if @decoder.next() is some(text) { return text }
    if @pushed_size == @stored.size { break }

    piece = @stored[@pushed_size..].first_items(frame.max_block_size)
    @decoder.push(piece)
    @pushed_size += piece.size
  }

  @decoder.expect_end()
  none
}
