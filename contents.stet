// What a save holds: the setup, the open items and the experience, one after another, in Stet's
// binary format. They aren't written as one record, since making it would copy the whole panel.
//
// So the fields of Item, Experience and all that those hold are part of the format. `stet check`
// compares them with saved/, and refuses a change after which today's saves couldn't be read.

import bytes { Bytes }
import ./envelope { BadSave }
import ./experience { Experience }
import ./item { Item }
import ./options { Options }

pub data Setup { classes: List<Text>, options: Options }
pub Setup is Bytes

pub data Contents { setup: Setup, items: Map<Text, Item>, experience: Experience }

pub fn encode(setup: Setup, items: Map<Text, Item>, experience: Experience) -> List<u8> {
  claim spells(result, Contents { setup, items, experience })

  var encoded = bytes.encode(setup)
  bytes.encode_to(items, edit encoded)
  bytes.encode_to(experience, edit encoded)
  encoded
}

pub fn decode(encoded: [u8]) -> Contents fails BadSave {
  claim every saved: Contents {
    if spells(encoded, saved) {
      succeeds
        and identical(result.setup, saved.setup)
        and bytes.is_copy(result.items, saved.items)
        and bytes.is_copy(result.experience, saved.experience)
    }
  }

  var at = 0
  setup = bytes.try_decode_at<Setup>(encoded, edit at) else fail :damaged
  items = bytes.try_decode_at<Map<Text, Item>>(encoded, edit at) else fail :damaged
  experience = bytes.try_decode_at<Experience>(encoded, edit at) else fail :damaged
  if at != encoded.size { fail :damaged }
  Contents { setup, items, experience }
}

// The claims are written in these terms, which the running code doesn't use.

pub spec fn spells(encoded: [u8], saved: Contents) -> Bool {
  encoded
      == bytes.written(saved.setup) + bytes.written(saved.items) + bytes.written(saved.experience)
    and bytes.fits(saved.setup)
    and bytes.fits(saved.items)
    and bytes.fits(saved.experience)
}
