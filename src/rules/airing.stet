// The store's rule about how long an airing lasts.
import ../state { State }
import ./changes { all_saved_houses }

pub fn ends_soon(before: State, after: State, now: Moment) -> Bool {
  all_saved_houses(before, after, (_, was, house) => {
    end = house.airing_end
    end is none or is_in_next_four_hours(end, now) or end == was?.airing_end
  })
}

pub fn is_in_next_four_hours(end: Moment?, now: Moment) -> Bool {
  end is some(moment) and now < moment and moment - now <= 4h
}
