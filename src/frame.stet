// Everything that's stored is in a frame: the payload's size, a checksum and then the payload.
import crc

pub const header_size = 12

// `place` names where the frame is stored. It's part of the checksum, so a sound frame that turns
// up in the wrong file, or at the wrong offset, counts as damage.
pub fn wrap(payload: [u8], place: Str) -> List<u8> {
  concat([u64(payload.size).le_bytes(), checksum(payload, place).le_bytes(), payload])
}

// The size of the whole frame that starts with this header.
pub fn size_of(header: [u8]) -> Int? { header_size + try Size.of(try header.le64(0)) }

pub fn checksum_in(header: [u8]) -> u32? { header.le32(8) }

pub fn unwrap(frame: [u8], place: Str) -> [u8]? {
  from frame

  if size_of(frame) != frame.size { return none }
  payload = frame[header_size..]
  if checksum_in(frame) == checksum(payload, place) { payload } else { none }
}

fn checksum(payload: [u8], place: Str) -> u32 { crc.crc32(crc.crc32(0, place), payload) }
