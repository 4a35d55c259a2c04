// Packs an ascending set of positions into about a byte for each.
//
// A position is the sum of the bytes up to its own. So a byte is the gap since the position before,
// except that 255 is only a part of a gap.

import ./sets { is_ascending }

pub fn pack(set: [Size]) -> List<u8> {
  proved require is_ascending(set)
  claim result == packed(set)

  var bytes = List<u8>(), previous: Size = 0
  for at, position in set {
    invariant bytes == packed(set[..at]) and previous == (set[..at].last() else 0)

    gap = position - previous
    bytes.grow_by(gap / 255, 255)
    bytes.push(u8(gap % 255))
    previous = position
  }

  bytes
}

pub spec fn packed(set: [Int]) -> [u8] {
  position = set.last() else return []
  earlier = set[..set.size - 1]
  gap = max(position - (earlier.last() else 0), 0)
  packed(earlier) + repeated_byte(255, gap / 255) + [u8(gap % 255)]
}

pub spec fn unpacked(bytes: [u8]) -> [Int] {
  byte = bytes.last() else return []
  earlier = unpacked(bytes[..bytes.size - 1])
  if byte == 255 { earlier } else { earlier + [bytes.sum()] }
}

// So no two sets are packed alike.
pub proof fn packing_loses_nothing(set: [Size]) {
  decreases set.size
  require is_ascending(set)
  claim unpacked(packed(set)) == set and packed(set).sum() == (set.last() else 0)

  if set.last() is some(position) {
    earlier = set[..set.size - 1]
    packing_loses_nothing(earlier)
    parts_only_add_up(packed(earlier), (position - (earlier.last() else 0)) / 255)
  }
}

proof fn parts_only_add_up(bytes: [u8], count: Int) {
  decreases count
  require count >= 0
  claim unpacked(bytes + repeated_byte(255, count)) == unpacked(bytes)
  claim (bytes + repeated_byte(255, count)).sum() == bytes.sum() + 255 * count

  if count > 0 { parts_only_add_up(bytes, count - 1) }
}
