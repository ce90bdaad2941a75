// One of the player's records as the text that's stored in the browser. It's sealed with its two
// dice's shapes, which are stored apart from it and may not come back, so no other dice can read
// it.
import crc
import json { Json }
import ../rules/dice { Die }
import ../rules/game { Shapes }
import ../rules/tally { Duel }
import ./seal { sealed, unsealed }

data StoredRecord { duel: Duel }
StoredRecord is Json { is_saved = true }

fn checksum_of_pair(die: Die, shapes: Shapes) -> u32 {
  var bytes = List<u8>()
  for either in [die, die.next()] {
    for point in shapes[Int(either)].points {
      // Adding zero turns -0 into 0, since shapes that differ only in that are the same.
      for part in [point.x, point.y, point.z] { bytes.put_le64((part + 0.0).bits()) }
    }
  }

  crc.crc32(0, bytes)
}

// `duel` is the record of `die` against the next one.
pub fn stored_record(duel: Duel, die: Die, shapes: Shapes) -> Text {
  sealed(json.encode(StoredRecord { duel }), context: checksum_of_pair(die, shapes))
}

// This is none if the record is damaged, or if either of its dice had another shape.
pub fn record_in(stored: Str, die: Die, shapes: Shapes) -> Duel? {
  text = try unsealed(stored, context: checksum_of_pair(die, shapes))
  json.try_decode<StoredRecord>(text)?.duel
}
