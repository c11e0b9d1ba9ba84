// A caretaker's record of a visit.
import ./water { Water }

pub type Note = Text where it.char_count() <= 4000

// The rooms are given by id. Those that were inspected were checked for leaks, damp and frost
// damage, and those that were cleaned were rid of mold.
pub data Visit {
  caretaker_id: Text,
  at: Moment,
  note: Note,
  inspected_rooms: List<Text>,
  cleaned_rooms: List<Text>,
  water: Water? = none,  // This is none if the visit left it as it was.
  drained_rooms: List<Text> = [],
}
