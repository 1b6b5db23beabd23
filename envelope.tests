// Returns a save that's sound, but marked as this format.
fn marked_as(other_format: u32, contents: [u8]) -> List<u8> {
  var save = wrap(contents)
  save.truncate(save.size - checksum_size)
  for at, byte in other_format.le_bytes() { save[format_at + at] = byte }
  save.put_le64(crc64(0, save))
  save
}

test "any contents come back" (contents: List<u8>) { expect unwrap(wrap(contents)) == contents }

test "a save that's cut short or goes on is damaged" (contents: List<u8>, extra: u8) {
  save = wrap(contents)
  for size in 0..save.size { expect unwrap(save[..size]) fails :damaged }
  expect unwrap(save + [extra]) fails :damaged
  expect unwrap(save + save) fails :damaged
}

test "a save with any byte changed is damaged, even if that's the number of its format" {
  save = wrap("some contents")
  for at in 0..save.size {
    for flipped in u8(1)..=255 {
      var changed = copy save
      changed[at] ^= flipped
      expect unwrap(changed) fails :damaged
    }
  }
}

test "a sound save in a newer format is refused as that" (contents: List<u8>) {
  expect unwrap(marked_as(format, contents)) == contents
  expect unwrap(marked_as(each(format + 1, u32.max_value()), contents)) fails :newer_format
  expect unwrap(marked_as(0, contents)) fails :damaged
}

expect "{BadSave.damaged}" == "the save is damaged, or isn't a save of a panel"
expect "{BadSave.newer_format}" == "the save was made by a newer version of credence"
