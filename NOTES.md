# Notes

## Rules that must always hold
1. A fan never draws in air that holds more moisture than the room's own, or air that nobody has
   measured lately, even during an airing.
2. From October through April, and after recent cold, drying and airing never take electricity that my
   pipe heaters could need that day. That leaves out a room while it's drained, unless I want the water on.
3. My house is never told to use more electricity in a day than my budget. Only I can change that,
   or my wish for the water.
4. A house with a silent monitor is never shown as dry, and it rises on the visit list.
5. A sign of a leak or of frozen pipes stays on the visit list until a caretaker has inspected that
   room, or a registrar has removed it.
6. Only I and the registry's people can see my house, and only its own monitors can report for it.
7. If the budget refused my heater today, my house is still urgent all of tomorrow, unless I've raised
   the budget or the heater is gone. That leaves out a room while it's drained.
8. While nothing is heard from a house and nobody changes it, its priority never falls.
9. Only a chief changes a registrar's role, and no route makes or demotes a chief.
10. Draining only takes away a room's heat and frost warnings if a caretaker has recorded draining that
    very room, and the water has been off ever since.
11. Once water is back in a drained room, my house is urgent until that room has been inspected, drained
    again or removed.
12. Only I and the registry's people can start or end an airing of my house.
13. An airing ends by itself, at most four hours after it was last asked for, and the usual rules then
    apply again.
14. A room that reaches 1 °C despite being told to heat keeps my house urgent until it's been inspected or
    removed. That leaves out a reading that's taken while it's drained.
15. A faulty humidity sensor never hides a freeze, or stops a heater that the budget can pay for. No fan is
    ordered, and nothing is shown as dry, on a reading with no humidity. A dehumidifier may run in the fan's
    place, and outside a frost watch it may spend the whole budget, as any drying may.
16. Changing a room changes only what was sent.

## Other rules

### Readings, damp and leaks
- Readings are rounded to a tenth. A humidity is tested against 0 to 110 first, so -0.04 counts as none.
- Only a monitor's latest reading is kept, and it counts toward mold, damp and leaks for at most an hour.
  The time before a report with no humidity counts toward none of those. The time after it counts toward
  damp and leaks if the next report has a humidity, and never toward mold.
- Time without the sign of a leak is taken off its 12 hours, and a wet room's count waits while there's no
  fresh outdoor reading. Winter air can look like a leak, as at 4.8 °C and 80%, with 2 °C and 80% outside.
- One reading below 65% starts the 48 hours of `still_damp` again.
- A room with a suspected leak isn't shown as dry, and a house with no rooms is `unknown`.
- A monitor that has never reported has been silent since its room or house was added.

### Orders and the budget
- A change to the budget, the outdoor air, the water or the owner's wish affects each room from its next
  report. So a fan may run for six minutes after the weather turns, and a heater after its room is drained.
- An order is paid for in full, in whole seconds, even if the next report stops it early. Seconds that an
  earlier order paid for aren't paid for again, unless the appliance's wattage has changed.
- Orders end at midnight in Japan, and monitors are asked to report then.
- A budget may be lowered below what's been used that day. Nothing more is then ordered.
- If the budget can't run every heater, rooms get heat in the order that they report.

### Frost
- A new house is under a frost watch for its first day and three more, and so is one that reports after a
  whole day of silence.
- A pipe heater runs, and has electricity kept for it, even in a room with `has_pipes` false.
- Heat stops before an hour's silence lists its house. If the outdoor monitor dies in a hard frost, heaters
  in rooms that aren't near frost stop after 15 minutes. A room whose monitor gets through just once an hour
  loses most of its heat, and isn't listed while it stays above 1 °C.
- `failing_heater` goes by the room's previous saved report, however long ago that was, even if its answer
  was lost, the heater has since been taken out, or the room has no pipes. So a report of 1 °C that's sent
  twice gives it.
- A higher budget clears a refused heater only if, when the room next reports, it's above the one that last
  refused it. So after a refusal at 1,200 Wh, going to 1,100 and back only clears it if 1,100 refused it
  too. Going to 1,500 and back between two reports doesn't.
- Data from before refusals were kept only shows one that came at the room's latest report. That's taken to
  have been under the budget that the house has when the data is upgraded.

### Visits
- A visit never clears silence. An inspection clears a freeze or a failing heater whether or not anything
  was mended, and a room that still has one is listed again at its next report.
- A visit that names a room which isn't in the house gets 400. One that turns the water on can't drain a
  room, even if the water was off when it began. A refused visit changes nothing.
- A visit may repeat what's already so, such as draining a drained room, or go against the owner's wish. Its
  `"water":null` counts as left out, and an empty `drained_rooms` doesn't need the water off.
- A drained room with no pipes gets `unchecked_pipes` too. Shutting the water off again doesn't clear that,
  but an inspection does, even with the water off.
- Houses with the same priority are listed in the order that they were registered.

### Airing
- Time that an airing loses to the weather or the budget isn't made up, and the house shows `airing_until`
  even if no fan can run.

### Houses and rooms
- A house has at most 100 rooms, a name or an address 200 characters, and a note 4,000. An appliance takes
  1 to 10,000 W.
- A refit keeps a room's freeze, failing heater, suspected leak, damp and mold score, and a heater whose
  wattage changes keeps its refusal. Taking the heater from pipes that are near frost gives
  `no_frost_protection`, and putting one in, or setting `has_pipes` to false, clears that at once.
- Removing a room or a house deletes its warnings and ends its keys. A house's visits go with it.

### Members
- Dismissing a registrar takes their id. No route lists members, though the server's log has each change of
  role. Registrars whom they appointed stay, so one who's about to leave could keep a second account.
- A new chief doesn't replace the last. One who leaves has to hand over their password, and whoever takes it
  has to change it.
- A new password leaves the monitors' keys that its member issued, so a thief's have to be replaced.
- Nobody can reset a forgotten password, close an account or hand a house to another owner.

### A wrong clock
Readings, orders and airings are dated by the server's clock, which is trusted.
- The meter keeps the counts of the last four dates with orders, so a date that comes twice has one budget.
  Each time the clock is set back, up to six minutes of each appliance may be left off it, or counted twice.
- If a monitor dies with its last reading dated in the future, that reading looks fresh when its time comes.
  It can then run a fan for 15 minutes, and show the house as dry for two hours. While it's over a day ahead,
  it counts as a day's silence, and so can give `no_frost_protection` from October through April.
- Putting a wrong date right can start a frost watch, for at most that day and five more.
- A fast clock can clear a refused heater early. One that's refused under a future date stays listed past
  that date, unless it's refused again, the budget is raised or the heater is taken out.
- Setting the clock back makes an airing longer, but it doesn't count while its end is over four hours away.
  Once a room has reported outside those four hours, no change of the clock brings it back.

### A full server
- Anyone may join, at 600 an hour from one address, and a caretaker may record any number of visits of up to
  64 KB. All are kept in memory, so a caretaker's account could fill it. Removing that house can then get
  507 too, until `STET_MEMORY` is raised.
- `/healthz` counts a report that wasn't saved for any reason but its key or body, such as full memory, and
  no other request. Its ten minutes don't go by the date. A restart puts it at 200 until a report fails.
