// A killed browser can lose its last minute of ordinary storage, but keeps its files. So after each
// order the save is copied to a file, the spare. Ordinary storage notes which spare it's level
// with, and a crash takes that note back along with the save.
//
// A slot in the area `:unsent` would do much the same. But it would move the save to where an
// earlier release's open tab can't share it, and it doesn't say when it has finished looking.
import browser
import json { Json }

const spare_key = "game.spare"
const note_key = "game.stamp"

// A later spare has a higher stamp.
pub data Spare { stamp: SafeInt, save: Text }

pub Spare is Json { is_saved = true }

fn noted_stamp() -> SafeInt? { SafeInt.of(try (try Storage.get(:local, note_key)).to_int()) }

// Returns false if there was no room for the note.
pub fn note(stamp: SafeInt) -> Bool { Storage.set(:local, note_key, "{stamp}") }

pub action keep(save: Text) {
  overlap if running

  // The time puts this after a spare that couldn't be looked at, and the note puts it after the
  // last one if the clock has been set back.
  stamp = SafeInt.of(max(Clock.now().ms(), (noted_stamp() else 0) + 1)) else return
  if not note(stamp) { return }
  _ = await Storage.set_file(spare_key, File([json.encode(Spare { stamp, save })], spare_key))
}

pub type Standing = ahead(Spare) | level | behind | unknown

// How the spare stands to the save. It's ahead only after a crash.
pub fn standing() -> Standing {
  file = match await Storage.get_file(spare_key) {
    :found(found) => found
    :missing => return :behind
    :failed(_) => return :unknown
  }

  text = await Files.read_text(file) else return :unknown
  spare = json.try_decode<Spare>(text) else return :unknown
  noted = noted_stamp() else return :ahead(spare)
  if spare.stamp > noted { :ahead(spare) } else if spare.stamp == noted { :level } else { :behind }
}
