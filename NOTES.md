# Notes

## Open questions
- **May frost protection go over the budget?** The spec only puts it before drying. Here the budget
  is a hard limit. A heater that can't be paid for stays off, and its house goes to the top of the
  visit list.
- **Is the budget for a day or a month?** Here it's for a day in Japan, so that one wet week can't
  leave the rest of a month without heat.
- **Where does the outdoor reading come from?** Here each house has an outdoor monitor.
- **Does each caretaker have houses of their own?** Here every caretaker sees every house.
- **Are the thresholds right?** The spec gives none. Those in README.md are rules of thumb, which
  haven't been tried on real houses.

## Rules that must always hold
1. A fan never draws in air that holds more moisture than the room's own, or air that nobody has
   measured lately.
2. When frost is about, drying never takes electricity that my pipe heaters could need that day.
3. My house is never told to use more electricity in a day than my budget, which only I can change.
4. A house with a silent monitor is never shown as dry, and it rises on the visit list.
5. A sign of a leak or of frozen pipes stays on the visit list until a caretaker has looked.
6. Only I and the registry's people can see my house, and only its own monitors can report for it.
