# Reviews

## 2027-01-08, at b58c3ef
**No bug found.**

Tried on the built server: twelve routes as each kind of caller, dismissed staff, odd numbers, names
and paths, another owner's page cursor, a repeated airing request, 600 airings of 240 minutes racing
eight monitors, 130 keys for one room issued four at a time, a kill during an airing, a second server on
the same data, a journal cut short, and deleting a house with 15,000 visits. Tried on the server with a
simulated clock: two days of a refused heater, leaks, dying monitors, and the cases below.

### For the owner to decide
README.md or NOTES.md allows each of these, but each could hurt someone. All were seen, and the worst
come first. Unless it says otherwise, a room has a 60 W heater, a 30 W fan and a 300 W dehumidifier.

1. **Drying can spend the heat for a May frost.** With 1,200 Wh, after five mild days, a damp room used
   1,181 Wh on 6 May. It was 2 °C at 22:00, and the heater was refused by 22:15. The house was then
   urgent. SPEC.md puts frost before drying, and names no season.
2. **A silent house isn't urgent in winter if its last readings were mild.** One that last reported on
   12 November, at 8 °C with 4 °C outside, had 872 points on 30 December, though its heater can't run.
   Pipes with no heater, at 4 °C with -15 °C outside, weren't listed. After a day of that frost with
   their monitor silent, they had 192 points.
3. **A leak isn't noticed in humid weather, or without the outdoor monitor.** A room with no appliances
   at 25 °C and 100%, with 28 °C and 80% outside, was off the list for two days, and then had only
   `still_damp`. Three days at 100% with the outdoor monitor dead gave only that and `silent`.
4. **Renaming a room can take its heater out.** `PUT` with just `{"name":"new"}` got 204. At 6 °C, with
   -10 °C outside, the heater stopped, and the house had no concern.
5. **Heat stops 45 minutes before anyone is told.** The outdoor monitor died after reporting -10 °C. A
   room at 6 °C lost its heater at 16 minutes, and the house was still `dry` and unlisted at 59.
6. **Lowering the budget and putting it back can clear a refused heater.** With 1,200 Wh and a room at
   2 °C, the heater was refused on a January evening. The owner set 1,100 at 20:30, which refused it too,
   and 1,200 again at 08:00. The house was then off the list until the next refusal, at 20:00. Left at
   1,200, it stayed listed. This follows the ticket, which goes by the *last* refusal. But NOTES.md says
   that "going to 1,100 and back doesn't clear it", which only holds if 1,100 refuses nothing.
7. **A dismissed registrar can keep a way in.** A monitor's key that they had issued still reported, so
   they could fake a room's readings. A second account that they had appointed still saw the house.
8. **An airing can show `airing_until` and run no fan.** On 5 October at 10:00, at 22 °C with 20 °C
   outside, all of an unused 800 Wh was kept for the heater. In June, no fan ran at 20 °C and 60% with
   25 °C and 80% outside, and nothing in the house's view said why. The visitor finds it stale.
9. **A fan's order outlasts the weather.** One was ordered for six minutes on a reading 14 minutes old,
   and stood when the outdoor monitor reported 25 °C and 100% just after. SPEC.md says "never".
10. **Setting the clock back can cancel an airing, or stretch it.** A step of three minutes, one minute
    into 240, ended it for good at the next report. A step of three hours, near the end, had the fan
    ordered six and a half hours after the request. Also, a house whose monitors died while the clock
    was five hours fast was shown as `dry` four hours later.
11. **Only the owner can raise a budget, and nobody can reset their password.** Even the chief got 403.
    So if an owner is locked out, the registry has to register the house again to pay for its heater.
