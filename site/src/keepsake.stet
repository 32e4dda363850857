// One moment of a cake and its settings, as the bytes that the browser keeps.
import bytes { Bytes }
import crc
import ./controls/dials { Dials }
import ./physics/turntable { Turntable }
import ./rules/space { Vec2 }

pub data Keepsake { dials: Dials, table: Turntable }
Keepsake is Bytes

// What has become of the cake that was kept before this visit.
pub type LastCake =
  | awaited
  // The browser was too slow to hand it over, or refused to. It may still be whole.
  | withheld
  | damaged
  // There was none, or all of its icing was in the bag.
  | bare
  // It's on the stand, with the bag over `aim`.
  | back(dials: Dials, aim: Vec2)

// A damaged cake may still keep every rule, but it isn't one that stood on the stand. So the bytes
// end with their checksum.
const checksum_size = 4

pub fn Keepsake.written(self) -> List<u8> { with_checksum(bytes.encode(self)) }

fn with_checksum(take contents: List<u8>) -> List<u8> {
  contents.put_le32(crc.crc32(0, contents))
  contents
}

// Returns none if the bytes are damaged, or the cake breaks a rule.
pub fn Keepsake.read(written: [u8]) -> Keepsake? {
  claim if result is some(keepsake) { keepsake.table.piping.icing.thread.is_sound() }

  size = written.size - checksum_size
  if size < 0 or written.le32(size) != crc.crc32(0, written[..size]) { return none }
  Keepsake { dials, table } = try bytes.try_decode<Keepsake>(written[..size])
  Keepsake { dials, table: try table.resumed() }
}
