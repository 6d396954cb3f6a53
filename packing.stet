// Packs a number as its difference from another, which is short if the two are close.

import leb128

internal inline fn write_number(edit bytes: List<u8>, number: Size, before: Size) {
  claim bytes == old bytes + packed_number(number, before)

  leb128.put_zigzag(edit bytes, number - before)
}

internal fn read_number(bytes: [u8], edit at: Int, before: Size, number: ProofOnly<Size>) -> Size {
  proved require appears_at(bytes, packed_number(number, before), at)
  claim result == number and at == old at + packed_number(number, before).size

  before + leb128.from_zigzag(leb128.read(bytes, edit at) else panic("a number was written here"))
}

pub spec fn packed_number(number: Size, before: Size) -> [u8] {
  leb128.encoding(Int(leb128.zigzag(number - before)))
}
