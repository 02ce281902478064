// What's kept from one night to the next, and the bytes that it's stored as.
//
// Those are a signature, the format's number, the contents, and a CRC-32 of all three. A later
// format has to keep that frame, since it's how this one tells a later map from a damaged one.

import bytes { Bytes }
import crc
import ./geometry { Area, Cell }
import ./mapping/grid { PackedGrid }

// The trail has the cells that the robot has scanned from, on any night.
pub data SavedMap is Bytes { grid: PackedGrid, trail: Set<Cell> }

pub type Unreadable = damaged | later_format

const signature = "scrubmap"
const format_number: u32 = 1
const header_size = signature.size + 4
const checksum_size = 4

pub fn SavedMap.to_bytes(self) -> List<u8> { framed(format_number, bytes.encode(self)) }

pub fn SavedMap.from_bytes(stored: [u8]) -> SavedMap fails Unreadable {
  map = bytes.try_decode<SavedMap>(contents_of(stored)) else fail :damaged
  if not map.is_within_reach() { fail :damaged }
  map
}

fn framed(number: u32, contents: [u8]) -> List<u8> {
  var stored = copy signature.bytes
  stored.put_le32(number)
  stored.extend(contents)
  stored.put_le32(crc.crc32(0, stored))
  stored
}

fn contents_of(stored: [u8]) -> [u8] fails Unreadable {
  end = stored.size - checksum_size
  if end < header_size or not stored.starts_with(signature) { fail :damaged }
  if stored.le32(end) != crc.crc32(0, stored[..end]) { fail :damaged }

  number = stored.le32(signature.size) else panic("the header is all there")
  if number > format_number { fail :later_format }
  if number < format_number { fail :damaged }
  stored[header_size..end]
}

// The robot stays within 200 m and sees 50 m, so no map of its own comes near this many cells from
// the origin. Drawing or planning on one that went far beyond would use up the memory.
const reach = 4000

fn SavedMap.is_within_reach(self) -> Bool {
  area = Area.around(Cell { x: 0, y: 0 }, reach)
  @grid.is_within(reach) and @trail.all(cell => area.has(cell))
}
