// The ids of races, and of the times on a sheet.
//
// An id from the store begins with when it was made, and its place in its change. That would tell a
// visitor of times that they can't see, so a race's id lacks that part, and a sheet's times share
// it.
import server/backend { Tx }
import ./marks { places_taken }
import ./state { State }

// `Tx.new_id` gives this many hex digits that show when, and then 18 that can't be guessed.
const when_size = 14

pub type Parts { when: Text, random: Text }

pub fn new_parts(edit tx: Tx) -> Parts {
  id = tx.new_id()
  Parts { when: id[..when_size], random: id[when_size..] }
}

pub fn for_new_race(db: State, parts: Parts) -> Text {
  claim places_taken(db.marks, result) == 0
  claim every id: Text { db.marks.row(id)?.race?.id != result }

  if not db.marks_in_race(parts.random).is_empty() { panic("a new id has 72 random bits") }
  parts.random
}

pub fn for_row(sheet: Parts, edit tx: Tx) -> Text { "{sheet.when}{new_parts(edit tx).random}" }
