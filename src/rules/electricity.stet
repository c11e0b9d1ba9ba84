// The store's rules about each house's meter.
import ../energy { Day }
import ../state { State }
import ./changes { all_edited_houses, all_saved_houses }

// A budget may be lowered below what's been used, and the meter then stands still.
pub fn is_within_budget(before: State, after: State) -> Bool {
  all_saved_houses(before, after, (_, was, house) => {
    house.meter.joules <= house.budget * 3600 or was?.meter == house.meter
  })
}

// Without this, a route that reset the meter would let one budget be spent twice.
pub fn meter_only_rises(before: State, after: State, today: Day) -> Bool {
  all_edited_houses(before, after, (_, was, house) => {
    house.meter == was.meter
      or (house.meter.day == today and house.meter.joules >= was.meter.used_on(today))
  })
}

// The clock may be wrong, and come back to the date that the meter has left.
pub fn keeps_last_count(before: State, after: State) -> Bool {
  all_edited_houses(before, after, (_, was, house) => {
    house.meter.used_on(was.meter.day) >= was.meter.joules
  })
}
