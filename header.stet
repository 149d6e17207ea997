// Reads a stream's header, which says what sample it needs.

part of rolz

// Returns the id of the sample that a stream needs, or none if it needs none. The stream's first 16
// bytes are always enough, and nothing after its header is checked.
pub fn needed_sample(stream: [u8]) -> u32? fails DecodeError {
  claim never panics
  claim every encoding: Encoding {
    if encoding.is_valid() and stream.is_prefix_of(encoding.bytes) {
      id = id_of(encoding.sample)
      size = if id is none {
        format.header_size_without_sample
      } else {
        format.header_size_with_sample
      }

      if stream.size >= size { succeeds and result == id } else { fails :truncated }
    }
  }

  header = stream_header_in(stream) else fail :truncated
  header.sample_id
}

fn stream_header_in(bytes: [u8]) -> frame.StreamHeader? fails DecodeError {
  frame.parse_stream_header(bytes) catch _ { fail :not_rolz }
}
