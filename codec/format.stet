// FORMAT.md's numbers, for claims. They're written out again here, and not taken from frame.stet,
// so that a slip in the code's own constants breaks a proof. So don't use these in code.

// The size of a stream's header.
pub const header_size_without_sample = 6
pub const header_size_with_sample = 10

pub const block_header_size = 13

// Where the checksum is in a block's header.
pub const checksum_offset = 9

// The most text that a block has.
pub const max_block_size = 128 * 1024
