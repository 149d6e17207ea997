test parse_stream_header {
  "RLZ1\u{1}\u{a}"      => StreamHeader { options: Options { level: 1, window_bits: 10 }, sample_id: none }
  "RLZ1\u{7}\u{16}"     => StreamHeader { options: Options { level: 7, window_bits: 22 }, sample_id: none }
  "RLZS\u{4}\u{16}abcd" => StreamHeader { options: Options { level: 4, window_bits: 22 }, sample_id: 0x6463_6261 }
  "RLZS\u{4}\u{16}abc"  => none
  "RLZ1\u{4}"           => none
  "RLZ2\u{4}\u{16}"     => fails Foreign {}
  "RLZ1\u{0}\u{16}"     => fails Foreign {}
  "RLZ1\u{8}\u{16}"     => fails Foreign {}
  "RLZ1\u{4}\u{9}"      => fails Foreign {}
  "RLZ1\u{4}\u{17}"     => fails Foreign {}
  "RLZS\u{8}\u{16}"     => fails Foreign {}
}

test "a stream's header reads back, whatever follows it" (header: StreamHeader, rest: List<u8>) {
  expect parse_stream_header(stream_header(header) + rest) == header
}

expect (depth(Options { level: 1 }), depth(Options { level: 7 })) == (16, 1024)

test "a block's header has its sizes and then its checksum, low bytes first" {
  header = BlockHeader {
    size: 0x010203,
    kinds_size: 0x0405,
    details_size: 6,
    checksum: 0x0708_090a,
  }

  expect block_header(header) == [3, 2, 1, 5, 4, 0, 6, 0, 0, 10, 9, 8, 7]
  expect parse_block_header(block_header(header), 0x010203) == header
  expect parse_block_header(block_header(header), 0x010202) is none
}

test "a payload that's longer than its text is refused" {
  expect parse_block_header([9, 0, 0, 5, 0, 0, 5, 0, 0, 0, 0, 0, 0], 1024) is none
}
