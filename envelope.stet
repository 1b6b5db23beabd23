// What goes around a save's contents, so that damage is noticed and so is a newer format.
//
//     "credence" | format (4 bytes) | size of the contents (8) | contents | CRC-64 of all that (8)
//
// Numbers have their lowest byte first. Every later format has to keep this envelope, or else this
// version would take its saves for damaged ones.

import crc { crc64 }

const magic = "credence"
const format_at = 8
const size_at = 12
const header_size = 20
const checksum_size = 8

// Raise this if the contents change so that an earlier version couldn't read them. The
// earlier formats only lack some fields that have defaults, so they're read in the same way.
const format: u32 = 2

// Why some bytes can't be restored.
pub type BadSave = damaged | newer_format

pub BadSave is Shown {
  fn text(self) -> Text {
    match self {
      :damaged => "the save is damaged, or isn't a save of a panel"
      :newer_format => "the save was made by a newer version of credence"
    }
  }
}

pub fn wrap(contents: [u8]) -> List<u8> {
  claim is_wrapping(result, contents) and result.le32(format_at) == format

  var save = List<u8>()
  save.reserve(header_size + contents.size + checksum_size)
  save.extend(magic)
  save.put_le32(format)
  save.put_le64(u64(contents.size))
  save.extend(contents)
  save.put_le64(crc64(0, save))
  save
}

// Returns the contents of a save.
pub fn unwrap(save: [u8]) -> [u8] fails BadSave {
  claim if succeeds { is_wrapping(save, result) }
  claim every contents: List<u8> {
    if is_wrapping(save, contents) { succeeds and result == contents }
  }

  end = save.size - checksum_size
  if end < header_size or not save.starts_with(magic) { fail :damaged }
  if save.le64(size_at) != u64(end - header_size) { fail :damaged }
  if save.le64(end) != crc64(0, save[..end]) { fail :damaged }

  // This comes last, so that a damaged number isn't taken for a newer one.
  if save.le32(format_at) is some(found) and found > format { fail :newer_format }
  if save.le32(format_at) == 0 { fail :damaged }
  save[header_size..end]
}

// The claims are written in these terms, which the running code doesn't use.

pub spec fn is_wrapping(save: [u8], contents: [u8]) -> Bool {
  end = header_size + contents.size
  save.size == end + checksum_size
    and save[..format_at] == magic.bytes
    and save.le32(format_at) is some(found)
    and 1 <= found <= format
    and save.le64(size_at) is some(size)
    and size == contents.size
    and save[header_size..end] == contents
    and save.le64(end) == crc.crc64_of(0, save[..end])
}
