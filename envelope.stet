// The outside of a saved tracker, and the numbers and keys inside it. In order, the bytes are the
// signature, one byte of version, the body's size, the body, and a CRC-64 of all of those. The size
// and the checksum have eight bytes each, with the lowest first.

import crc
import leb128

const signature = "busykeys"

// This has to change with the body's layout, and with which keys share a tally.
const version: u8 = 1

const size_at = signature.size + 1
const body_at = size_at + 8
const checksum_bytes = 8

// `damaged` covers bytes that are cut short, have more at the end, or were changed.
pub type BadBytes = not_a_tracker | unknown_version(u8) | damaged

BadBytes is Shown {
  fn text(self) -> Text {
    match self {
      :not_a_tracker => "the bytes aren't a saved tracker"
      :unknown_version(found) =>
        "the tracker was saved as version {found}, and this reads {version}"
      :damaged => "the saved tracker is damaged"
    }
  }
}

// Returns a body in its envelope. It calls `write_body` twice, first just to measure, since a list
// that grew by doubling would take up to three times its bytes.
pub fn seal(write_body: fn(edit Writer)) -> List<u8> {
  var measured = Writer { is_measuring: true }
  write_body(edit measured)

  var writer = Writer {}
  writer.bytes.reserve(body_at + measured.size + checksum_bytes)
  writer.bytes.extend(signature)
  writer.bytes.push(version)
  writer.bytes.put_le64(u64(measured.size))
  write_body(edit writer)
  writer.bytes.put_le64(crc.crc64(0, writer.bytes))
  take writer.bytes
}

// Returns a reader of the body, once the whole envelope has been checked.
pub fn open(bytes: [u8]) -> Reader fails BadBytes {
  claim succeeds == is_sealed(bytes)

  if not bytes.starts_with(signature) { fail :not_a_tracker }
  found = bytes.get(signature.size) else fail :damaged
  if found != version { fail :unknown_version(found) }

  end = bytes.size - checksum_bytes
  if end < body_at or bytes.le64(size_at) != u64(end - body_at) { fail :damaged }
  if bytes.le64(end) != crc.crc64(0, bytes[..end]) { fail :damaged }
  Reader { rest: bytes[body_at..end] }
}

pub spec fn is_sealed(bytes: [u8]) -> Bool {
  end = bytes.size - checksum_bytes
  end >= body_at
    and bytes[..signature.size] == signature.bytes
    and bytes[signature.size] == version
    and bytes.le64(size_at) is some(size)
    and size == end - body_at
    and bytes.le64(end) == crc.crc64_of(0, bytes[..end])
}

// An envelope can't be opened once it's cut short, has more at the end, or has one byte changed.
pub proof fn damage_shows(bytes: [u8], at: Int, byte: u8, more: [u8]) {
  require is_sealed(bytes) and 0 <= at < bytes.size
  claim not is_sealed(bytes[..at])
  claim more.size == 0 or not is_sealed(bytes + more)
  claim byte == bytes[at] or not is_sealed(bytes.with_item_at(at, byte)) by {
    end = bytes.size - checksum_bytes
    if at < end { crc.crc64_shows_change(0, bytes[..end], at, byte) }
  }
}

pub type Writer { is_measuring: Bool = false, size: Int = 0, bytes: List<u8> = [] }

// Every number is a zigzag varint, so a small one takes one byte.
pub fn Writer.put_int(edit self, number: Int) {
  if not @is_measuring { return leb128.put_zigzag(edit @bytes, number) }

  var left = leb128.zigzag(number)
  while left >= 128 {
    left >>= 7
    @size += 1
  }

  @size += 1
}

pub fn Writer.put_text(edit self, text: Str) {
  @put_int(text.size)
  if @is_measuring { @size += text.size } else { @bytes.extend(text) }
}

// A body has passed its checksum, but may have been forged, so nothing in it can be trusted.
pub type Reader { pub readonly rest: [u8] }

pub fn Reader.int(edit self) -> Int fails BadBytes {
  var at = 0
  number = leb128.read(@rest, edit at) else fail :damaged
  @rest = @rest[at..]
  leb128.from_zigzag(number)
}

// Reads a number that has to be from `least` to `most`.
pub fn Reader.int_within(edit self, least: Int, most: Int) -> Int fails BadBytes {
  claim if succeeds { least <= result <= most }

  number = @int()
  if number < least or number > most { fail :damaged }
  number
}

pub fn Reader.text(edit self, max_bytes: Size) -> Str fails BadBytes {
  size = @int_within(0, max_bytes)
  bytes = @rest.slice(0, size) else fail :damaged
  @rest = @rest[size..]
  bytes.utf8() else fail :damaged
}
