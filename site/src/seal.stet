// Shows whether a link has been altered. A seal goes in front of the greeting, where it can't be
// cut off, and is "v2" and the greeting's CRC-32 in hex.
import codec
import crc

const seal_size = 10

// Links from before there were seals all start like this. A seal differs in both characters, so one
// wrong character can't make a new link pass for an old one.
const unsealed_start = "AQ"

pub fn sealed(greeting: Str) -> Text {
  claim result.bytes == seal_of(greeting.bytes).bytes + greeting.bytes

  seal_of(greeting.bytes) + greeting
}

// The greeting in a link, or none if its seal is broken.
pub fn unsealed(link: [u8]) -> [u8]? {
  if link.starts_with(unsealed_start) { return link }
  if link.size < seal_size { return none }
  greeting = link[seal_size..]
  if link[..seal_size] == seal_of(greeting).bytes { greeting } else { none }
}

fn seal_of(greeting: [u8]) -> Text {
  claim result.size == seal_size and result[0] == 'v' and result[1] == '2'

  "v2" + codec.hex(crc.crc32(0, greeting).be_bytes())
}

pub proof fn shows_any_change(greeting: Str, received: [u8], at: Int, byte: u8) {
  require 0 <= at < sealed(greeting).size
  require received == sealed(greeting).bytes.with_item_at(at, byte)
  claim if unsealed(received) is some(opened) { opened == greeting.bytes }

  if at >= seal_size {
    prove received[seal_size..] == greeting.bytes.with_item_at(at - seal_size, byte)

    // A CRC shows any change to one byte, so the greeting no longer matches its seal.
    crc.crc32_shows_change(0, greeting.bytes, at - seal_size, byte)
  }
}
