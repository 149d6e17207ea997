// Why a stream was refused.

part of rolz

// An offset counts from the start of the compressed stream.
pub type DecodeError =
  | not_rolz
  | truncated
  | damaged(offset: Size)
  | trailing_bytes(offset: Size)
  | too_large(max_bytes: Size)
  | needs_sample(id: u32)

DecodeError is Shown {
  fn text(self) -> Text {
    match self {
      :not_rolz => "this doesn't start as a rolz stream does"
      :truncated => "the compressed data is cut short"
      :damaged(offset) => "the block at byte {offset} is damaged"
      :trailing_bytes(offset) => "there's more data after the last block, at byte {offset}"
      :too_large(max_bytes) => "the data expands to more than max_bytes, which is {max_bytes}"
      :needs_sample(id) => "this needs the sample whose id is {id} (0x{id.hex(8)})"
    }
  }
}
