// A snapshot is all that's kept of a harvest from one visit to the next. This turns one into text
// and back.
import bytes { Bytes }
import codec
import crc { crc32 }
import ./air { Breeze }
import ./world { World }

pub data Snapshot { world: World, breeze: Breeze, has_begun: Bool }

Snapshot is Bytes

// A damaged number would still read as a number, so the text begins with a checksum.
pub fn Snapshot.written(self) -> Text {
  encoded = bytes.encode(self)
  "{crc32(0, encoded)} {codec.base64(encoded)}"
}

fn read_snapshot(text: Str) -> Snapshot? {
  (checksum, some(rest)) = text.cut(' ') else return none
  encoded = try codec.from_base64(rest)
  if checksum != "{crc32(0, encoded)}" { return none }
  bytes.try_decode<Snapshot>(encoded)
}

pub proof fn reads_back(kept: Snapshot) {
  claim read_snapshot(kept.written()) is some(found) and identical(found, kept)
}

// The harvest to carry on with, or none if the text can't be read.
pub fn reopen(text: Str) -> Snapshot? {
  claim if read_snapshot(text) is some(kept) {
    result is some(back) and carries_on(kept, back)
  } else {
    result is none
  }

  var kept = try read_snapshot(text)
  kept.world.finish_pour(kept.breeze)
  kept
}

// Only a pour makes any difference. Even that can't cost the sack a kernel, or disturb the fan.
spec fn carries_on(kept: Snapshot, back: Snapshot) -> Bool {
  (kept.world.is_pouring() or identical(back, kept))
    and not back.world.is_pouring()
    and back.breeze == kept.breeze
    and back.has_begun == kept.has_begun
    and identical(back.world.stock, kept.world.stock)
    and every i, was in kept.world.bodies {
      now = back.world.bodies[i]
      is_bagged = was.place is :tray | :stream | :sack
      (was.place is not :ground | :sack or identical(now, was))
        and (not kept.world.is_bagging() or (now.place == :sack) == is_bagged)
    }
}
