// Shows whether a link has been altered. A seal goes in front of the payload, where it can't be
// cut off, and is "v2" and the payload's CRC-32 in hex.
import codec
import crc

const seal_size = 10

// Links from before there were seals all start like this. A seal differs in both characters, so one
// wrong character can't make a new link pass for an old one.
const unsealed_start = "AQ"

pub fn sealed(payload: Str) -> Text {
  claim result.bytes == seal_of(payload.bytes).bytes + payload.bytes

  seal_of(payload.bytes) + payload
}

// The payload in a link, or none if its seal is broken.
pub fn unsealed(link: [u8]) -> [u8]? {
  if link.starts_with(unsealed_start) { return link }
  if link.size < seal_size { return none }
  payload = link[seal_size..]
  if link[..seal_size] == seal_of(payload).bytes { payload } else { none }
}

fn seal_of(payload: [u8]) -> Text {
  claim result.size == seal_size and result[0] == 'v' and result[1] == '2'

  "v2" + codec.hex(crc.crc32(0, payload).be_bytes())
}

pub proof fn shows_any_change(payload: Str, received: [u8], at: Int, byte: u8) {
  require 0 <= at < sealed(payload).size
  require received == sealed(payload).bytes.with_item_at(at, byte)
  claim if unsealed(received) is some(opened) { opened == payload.bytes }

  if at >= seal_size {
    prove received[seal_size..] == payload.bytes.with_item_at(at - seal_size, byte)

    // A CRC shows any change to one byte, so the payload no longer matches its seal.
    crc.crc32_shows_change(0, payload.bytes, at - seal_size, byte)
  }
}
