// Kept cakes that have been tampered with.
import bytes
import crc
import ./keepsake { Keepsake }

// Alters a cake as someone would who knew to mend the checksum in its last four bytes.
pub fn forged(written: [u8], at: Int, replacement: [u8]) -> List<u8> {
  contents = written[..written.size - 4]
  var altered =
    concat([contents[..at], replacement, contents[min(at + replacement.size, contents.size)..]])
  altered.put_le32(crc.crc32(0, altered))
  altered
}

pub fn with_units_added(written: [u8], units: Int) -> List<u8> {
  in_bag = Keepsake.read(written)?.table.piping.icing.in_bag else panic("it's a cake")
  at = written.find_bytes(bytes.encode(Int(in_bag))) else panic("the amount is in there")
  forged(written, at, bytes.encode(in_bag + units))
}
