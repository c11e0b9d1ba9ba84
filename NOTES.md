# Notes

## Open questions
- **May frost protection go over the budget?** The spec only puts it before drying. Here the budget
  is a hard limit. A heater that can't be paid for stays off, and its house goes among the urgent ones on
  the visit list.
- **Is the budget for a day or a month?** Here it's for a day in Japan, so that one wet week can't
  leave the rest of a month without heat.
- **Where does the outdoor reading come from?** Here each house has an outdoor monitor.
- **Should a heater stay on when its monitor loses the network?** Here it stops, as everything does,
  since the budget couldn't be kept otherwise. If it was cold, the house is urgent an hour later.
- **Does each caretaker have houses of their own?** Here every caretaker sees every house.
- **Are the thresholds right?** The spec gives none. Those in README.md are rules of thumb, which
  haven't been tried on real houses.

## Rules that must always hold
1. A fan never draws in air that holds more moisture than the room's own, or air that nobody has
   measured lately.
2. After recent cold, drying never takes electricity that my pipe heaters could need that day.
3. My house is never told to use more electricity in a day than my budget, which only I can change.
4. A house with a silent monitor is never shown as dry, and it rises on the visit list.
5. A sign of a leak or of frozen pipes stays on the visit list until a caretaker has inspected that
   room, or a registrar has removed it.
6. Only I and the registry's people can see my house, and only its own monitors can report for it.

## Other rules
- A new house is under a frost watch for its first day and three more, and so is one that reports
  after a whole day of silence. A frost that comes after three mild days isn't foreseen.
- Electricity is counted from the appliances' wattages, in whole seconds. An order is paid for in
  full, even if the next report stops it early.
- Orders end at midnight in Japan, and monitors are asked to report then.
- A new budget, or a change in the outdoor air, affects each room from its next report.
- A budget may be lowered below what's been used that day. Nothing more is then ordered.
- If the budget can't run every heater, rooms get heat in the order that they report.
- Readings are rounded to a tenth, and dated by the server's clock. Each time that's set back, up
  to six minutes of each appliance may be left off the meter, or counted twice.
- An order counts against the date on that clock, right or wrong. The last four dates with orders
  keep their counts, so a date that comes twice has one budget.
- Putting a wrong date right can start a frost watch, for at most that day and five more.
- Only a monitor's latest reading is kept. It counts toward mold, damp and leaks for at most an hour.
- Time without the sign of a leak is taken off its 12 hours. A wet room's count waits while there's
  no fresh outdoor reading.
- A room with a suspected leak isn't shown as dry, and a house with no rooms is `unknown`.
- A monitor that has never reported has been silent since its room or house was added.
- Refitting a room keeps its freeze, suspected leak, damp and mold score. An appliance whose wattage
  changes is paid for afresh.
- A visit never clears silence or a refused heater. A room that's still freezing is listed again at
  its next report.
- Houses with the same priority are listed in the order that they were registered.
- Removing a room or a house deletes its warnings and ends its keys. A house's visits go with it.
- A house has at most 100 rooms, a name or an address 200 characters, and a note 4,000. An appliance
  takes 1 to 10,000 W.
- A registrar can't change another registrar's role. Nobody can change a password, close an account
  or hand a house to another owner.
