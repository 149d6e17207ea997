// A sample, with the work that every stream would otherwise repeat.

import ./frame { Label }

pub const max_size = 1 << 20

pub type Prepared { pub readonly bytes: List<u8>, pub readonly label: Label }
  claim 1 <= @bytes.size <= max_size and @label == frame.label_for(@bytes)

pub fn Prepared.new(bytes: [u8]) -> Prepared {
  require 1 <= bytes.size <= max_size
  claim result.bytes == bytes

  Prepared { bytes, label: Label.of(bytes) }
}

pub fn bytes_of(sample: Frozen<Prepared>?) -> [u8] {
  if sample is some(prepared) { prepared.bytes } else { [] }
}
