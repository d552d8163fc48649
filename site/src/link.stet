// The part of a link that holds a tower. It's these bytes in hex, which has no punctuation for a
// chat to trim: the version, the design's code, the best score, the name's size, the name, and a
// checksum of them all. The size shows any cut, and the checksum shows any slip.
import codec
import crc
import ./design { Custom, Design, Name, code_size }
import ./grip { Percent }

const version: u8 = 1
const best_at = 1 + code_size
const size_at = best_at + 1
const name_at = size_at + 1
const checksum_size = 4

// A tower that has been sent, with the sender's best at it. As in the records, 0 is no best.
pub data Challenge { tower: Custom, best: Percent }

pub fn write(challenge: Challenge) -> Text {
  claim read(result) == challenge

  name = challenge.tower.name
  seal(concat([
    [version],
    challenge.tower.design.code(),
    [u8(challenge.best), u8(name.size)],
    name,
  ]))
}

// Returns none if the link is damaged, or anything in it is beyond the rules.
pub fn read(link: Str) -> Challenge? {
  bytes = try unseal(link)
  if bytes.size < name_at or bytes[0] != version or bytes.size != name_at + bytes[size_at] {
    return none
  }

  tower = Custom {
    name: try Name.of(try bytes[name_at..].utf8()),
    design: try Design.of(try design.from_code(bytes[1..best_at])),
  }

  Challenge { tower, best: try Percent.of(bytes[best_at]) }
}

fn seal(bytes: [u8]) -> Text {
  var sealed = bytes.list()
  sealed.put_be32(crc.crc32(0, bytes))
  codec.hex(sealed)
}

fn unseal(link: Str) -> List<u8>? {
  sealed = try codec.from_hex(link)
  end = sealed.size - checksum_size
  if end < 0 or sealed.be32(end) != crc.crc32(0, sealed[..end]) { return none }
  sealed[..end].list()
}

// However much of its end is lost, a link gives no tower.
pub proof fn cut_links_are_refused(challenge: Challenge, start: Str) {
  spec whole = write(challenge)

  require start.size < whole.size and whole.starts_with(start)

  claim read(start) is none

  if codec.from_hex(whole) is some(all) { cut_hex_gives_first_bytes(all, start) }
}

proof fn cut_hex_gives_first_bytes(bytes: [u8], start: [u8]) {
  require codec.hex(bytes).bytes.starts_with(start)
  claim if codec.from_hex(start) is some(part) { part == bytes[..start.size / 2] }

  if start.size % 2 == 0 {
    codec.hex_digits_match_bytes(bytes)
    codec.hex_digits_match_bytes(bytes[..start.size / 2])
  }
}
