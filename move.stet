part of rolz

// Returns a page that was stored with the sample `from`, or with none, as `compress` would store it
// with `to`, at the same level and window. A page that already has `to` comes back as it is. Any
// page is read to its end, so one that's cut or damaged fails as it does in `decompress`.
pub fn move_page(stored: [u8], from: Sample?, to: Sample?) -> List<u8> fails DecodeError {
  claim never panics
  claim terminates

  // Whatever the input, a page that comes back changed is a valid one with the new sample.
  claim if succeeds and result != stored { is_stored_with(result, to) }

  // No page is replaced by one with other text, even if the two samples have the same id.
  claim every encoding: Encoding {
    if is_readable_start(encoding, stored, system.no_limit, sample_bytes(from)) and succeeds {
      result == stored or is_moved(encoding, result, to)
    }
  }

  // A page with the old sample, or none, is moved.
  claim every encoding: Encoding {
    if is_readable_start(encoding, stored, system.no_limit, sample_bytes(from))
        and id_of(encoding.sample) != id_of(sample_bytes(to)) {
      if stored == encoding.bytes {
        succeeds and is_moved(encoding, result, to)
      } else {
        fails :truncated
      }
    }
  }

  // One with the new sample is left alone, whatever the old one is.
  claim every encoding: Encoding {
    if is_readable_start(encoding, stored, system.no_limit, encoding.sample)
        and encoding.sample == sample_bytes(to) {
      write_again never called
        and if stored == encoding.bytes { succeeds and result == stored } else { fails :truncated }
    }
  }

  claim every encoding: Encoding {
    if needs_another_sample(encoding, stored, sample_bytes(from))
        and needs_another_sample(encoding, stored, sample_bytes(to)) {
      if stored.size >= format.header_size_with_sample {
        fails :needs_sample(encoding.sample_id())
      } else {
        fails :truncated
      }
    }
  }

  header = stream_header_in(stored) else fail :truncated
  if is_already_moved(stored, header, from, to) { return copy stored }
  write_again(stored, header.options, from, to)
}

// Whether these bytes are a stream of the same text, level and window, with this sample.
spec fn is_moved(encoding: Encoding, bytes: [u8], sample: Sample?) -> Bool {
  Encoding {
    text: encoding.text,
    options: encoding.options,
    sample: sample_bytes(sample),
    bytes,
  }.is_valid()
}

spec fn is_stored_with(bytes: [u8], sample: Sample?) -> Bool {
  any encoding: Encoding {
    encoding.is_valid()
      and encoding.bytes == bytes
      and encoding.sample == sample_bytes(sample)
      and encoding.text.size <= system.no_limit
  }
}

// The id alone can't settle this. The page may be damaged, or the old sample may have the same id,
// and the caller is about to throw that one away.
fn is_already_moved(stored: [u8], header: frame.StreamHeader, from: Sample?, to: Sample?) -> Bool
    fails DecodeError {
  if header.sample_id != id_in_header(to) { return false }

  read_through(stored, to) catch error {
    // A wrong sample that has the right id shows as damage to the first block.
    if error == :damaged(header.size()) and header.sample_id == id_in_header(from) { return false }
    fail error
  }

  true
}

fn id_in_header(sample: Sample?) -> u32? {
  claim result == id_of(sample_bytes(sample))

  prepared_of(sample)?.label.id
}

fn read_through(stored: [u8], sample: Sample?) fails DecodeError {
  claim never panics
  claim terminates
  claim every encoding: Encoding {
    if is_readable_start(encoding, stored, system.no_limit, sample_bytes(sample)) {
      if stored == encoding.bytes { succeeds } else { fails :truncated }
    }
  }

  var page = PageReader.new(stored, sample)
  while page.next() is not none {
    decreases page.allowance()
  }
}

// A few stored bytes can stand for megabytes, so the text is passed on a block at a time.
fn write_again(stored: [u8], options: Options, from: Sample?, to: Sample?) -> List<u8>
    fails DecodeError {
  claim never panics
  claim terminates
  claim if succeeds { is_stored_with(result, to) }
  claim every encoding: Encoding {
    if is_readable_start(encoding, stored, system.no_limit, sample_bytes(from))
        and encoding.options == options {
      if stored == encoding.bytes {
        succeeds and is_moved(encoding, result, to)
      } else {
        fails :truncated
      }
    }
  }

  claim every encoding: Encoding {
    if needs_another_sample(encoding, stored, sample_bytes(from))
        and stored.size >= format.header_size_with_sample {
      fails :needs_sample(encoding.sample_id())
    }
  }

  var page = PageReader.new(stored, from), encoder = Encoder.new(options, to), out = List<u8>()
  while page.next() is some(text) {
    invariant encoder.given == page.decoder.returned and encoder.written == out
    decreases page.allowance()

    encoder.write(text, edit out)
  }

  encoder.finish(edit out)
  out
}

// Reads a stream that's all in memory. It's pushed in pieces, since a `Decoder` copies its input.
unique type PageReader { stored: [u8], pushed_size: Size = 0, decoder: Decoder }
  claim @pushed_size <= @stored.size and @decoder.pushed == @stored[..@pushed_size]
  claim @decoder.max_bytes == system.no_limit

// How much more text may be returned.
spec fn PageReader.allowance(self) -> Int { system.no_limit - @decoder.returned.size }

fn PageReader.new(stored: [u8], sample: Sample?) -> PageReader {
  PageReader { stored, decoder: Decoder.new(system.no_limit, sample) }
}

// Returns the next block of text, or none once the stream has turned out to be whole.
fn PageReader.next(edit self) -> List<u8>? fails DecodeError {
  claim never panics
  claim terminates
  claim @stored == old @stored and identical(@decoder.prepared, old @decoder.prepared)
  claim if succeeds {
    @decoder.returned == old @decoder.returned + (result else [])
  }

  claim if succeeds and result is some(text) { text.size > 0 }
  claim every encoding: Encoding {
    if is_readable_start(encoding, @stored, system.no_limit, @decoder.sample_bytes()) {
      if succeeds {
        result is not none or (@stored == encoding.bytes and @decoder.returned == encoding.text)
      } else {
        fails :truncated and @stored != encoding.bytes
      }
    }
  }

  claim every encoding: Encoding {
    if needs_another_sample(encoding, @stored, @decoder.sample_bytes())
        and @stored.size >= format.header_size_with_sample {
      fails :needs_sample(encoding.sample_id())
    }
  }

  loop {
    decreases @stored.size - @pushed_size

    if @decoder.next() is some(text) { return text }
    if @pushed_size == @stored.size { break }

    piece = @stored[@pushed_size..].first_items(frame.max_block_size)
    @decoder.push(piece)
    @pushed_size += piece.size
  }

  @decoder.expect_end()
  none
}
