import ./samples { house_with, kitchen, midnight }

// The proof would say nothing if its appliances never ran.
test "a modeled appliance runs until its order lapses, or until it hears a new one" {
  var house = house_with([kitchen]), running: List<Appliances> = [Appliances {}]
  (frosty, damp) = (Air { temperature: 0, humidity: 50 }, Air { temperature: 9, humidity: 90 })
  is_answer_lost = each(true, false)
  play(edit house, edit running, Report {
    at: midnight,
    room: 0,
    air: frosty,
    is_answer_lost: false,
  })

  play(edit house, edit running, Report { at: midnight + 100s, room: 0, air: damp, is_answer_lost })
  seconds = (running[0].pipe_heater.seconds, running[0].dehumidifier.seconds)
  expect seconds == if is_answer_lost { (360, 0) } else { (100, 360) }
}
