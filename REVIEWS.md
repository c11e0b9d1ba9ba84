# Reviews

## 2027-01-08, at b58c3ef
**No bug found.**

Tried on the built server: twelve routes as each kind of caller, dismissed staff, odd numbers, names
and paths, another owner's page cursor, a repeated airing request, 600 airings of 240 minutes racing
eight monitors, 130 keys for one room issued four at a time, a kill during an airing, a second server on
the same data, a journal cut short, and deleting a house with 15,000 visits. Tried on the server with a
simulated clock: two days of a refused heater, leaks, dying monitors, and the cases below.

### For the owner to decide
README.md or NOTES.md allows each of these, but each could hurt someone. All were seen, and the worst
come first. Unless it says otherwise, a room has a 60 W heater, a 30 W fan and a 300 W dehumidifier.

1. **Drying can spend the heat for a May frost.** With 1,200 Wh, after five mild days, a damp room used
   1,181 Wh on 6 May. It was 2 °C at 22:00, and the heater was refused by 22:15. The house was then
   urgent. SPEC.md puts frost before drying, and names no season.
2. **A silent house isn't urgent in winter if its last readings were mild.** One that last reported on
   12 November, at 8 °C with 4 °C outside, had 872 points on 30 December, though its heater can't run.
   Pipes with no heater, at 4 °C with -15 °C outside, weren't listed. After a day of that frost with
   their monitor silent, they had 192 points.
3. **A leak isn't noticed in humid weather, or without the outdoor monitor.** A room with no appliances
   at 25 °C and 100%, with 28 °C and 80% outside, was off the list for two days, and then had only
   `still_damp`. Three days at 100% with the outdoor monitor dead gave only that and `silent`.
4. **Renaming a room can take its heater out.** `PUT` with just `{"name":"new"}` got 204. At 6 °C, with
   -10 °C outside, the heater stopped, and the house had no concern.
5. **Heat stops 45 minutes before anyone is told.** The outdoor monitor died after reporting -10 °C. A
   room at 6 °C lost its heater at 16 minutes, and the house was still `dry` and unlisted at 59.
6. **Lowering the budget and putting it back can clear a refused heater.** With 1,200 Wh and a room at
   2 °C, the heater was refused on a January evening. The owner set 1,100 at 20:30, which refused it too,
   and 1,200 again at 08:00. The house was then off the list until the next refusal, at 20:00. Left at
   1,200, it stayed listed. This follows the ticket, which goes by the *last* refusal. But NOTES.md says
   that "going to 1,100 and back doesn't clear it", which only holds if 1,100 refuses nothing.
7. **A dismissed registrar can keep a way in.** A monitor's key that they had issued still reported, so
   they could fake a room's readings. A second account that they had appointed still saw the house.
8. **An airing can show `airing_until` and run no fan.** On 5 October at 10:00, at 22 °C with 20 °C
   outside, all of an unused 800 Wh was kept for the heater. In June, no fan ran at 20 °C and 60% with
   25 °C and 80% outside, and nothing in the house's view said why. The visitor finds it stale.
9. **A fan's order outlasts the weather.** One was ordered for six minutes on a reading 14 minutes old,
   and stood when the outdoor monitor reported 25 °C and 100% just after. SPEC.md says "never".
10. **Setting the clock back can cancel an airing, or stretch it.** A step of three minutes, one minute
    into 240, ended it for good at the next report. A step of three hours, near the end, had the fan
    ordered six and a half hours after the request. Also, a house whose monitors died while the clock
    was five hours fast was shown as `dry` four hours later.
11. **Only the owner can raise a budget, and nobody can reset their password.** Even the chief got 403.
    So if an owner is locked out, the registry has to register the house again to pay for its heater.

## 2027-01-08, at 16462aa
**No bug found.** The code is the same as in the review above, so this one looked elsewhere.

Tried on the built server:
- Data written by builds of four earlier releases, opened directly and through each release in turn,
  after a clean stop and after a kill. Views, visits, warnings, sessions and keys all survived.
- Japanese member names, logging out, 23 odd passwords at both `/join` and `/password`, rounding at the
  thresholds, and repeats of visits and key requests, also after a dismissal, a removal or an upgrade.
- 9,000 monitors reporting at once, as they're told to at midnight. All were answered in about 3 s.
- Lists of 200 houses with 100 rooms each, and paging while houses are removed.
- Full memory, and a data folder that's reached through a link, or replaced while in use.

Tried with a simulated clock and disk: a full disk, a failing one, and 9,000 random reports, budgets,
refits, visits, wishes and airings, with power cuts, across both ends of the frost season and New Year.
A separate model of the rules gave the same orders, and the same condition, concerns, electricity and
frost watch in 2,996 of 3,000 views. The other four differed where the model's mold score was exactly a
whole number, which the scene's clock can miss by a few milliseconds.

### For the owner to decide
These are all new. No stated rule forbids them, but each could hurt someone. All were seen, and the worst
come first. A room has the same appliances as above, and the budget is ample.

1. **Nobody is sent to a heater that isn't working until the pipes have frozen.** With -12 °C outside and
   its heater ordered, a room fell from 3 °C to 0.1 °C and stayed there. After two days the house was `dry`
   and off the list. With no heater, it would have been urgent from 3 °C. SPEC.md sends caretakers
   "where the automatic measures aren't working".
2. **A full disk stops the heaters, and `/healthz` still answers 200.** A room that had been at 6 °C
   reported -2 °C, and got 507 and no orders, or 503 with a failing disk. Its house was `dry` after 50
   minutes, and had 204 points after 75. Once the disk and the room had recovered, the house was off the
   list, with no record of the freeze.
3. **A broken humidity sensor costs a room its heater, and hides a freeze.** A report of -2 °C gets 400
   if its humidity is null, left out or -0.1. Six hours of null made the house urgent, as silent. Then one
   good report of 6 °C took it off the list, with no `frozen_pipes`.
4. **A monitor with a poor signal loses most of its heat unnoticed.** One in a room at 1 °C, with -12 °C
   outside, got through every 50 minutes. In 23 hours its heater was ordered for under three, and the
   house was never listed.
5. **A visit that's sent twice can drain full pipes and clear a newer freeze.** A caretaker's visit shut
   the water off, and drained and inspected a room. A registrar turned the water on, and the room reported
   -1 °C, for 4,500 points. The first request was then sent again. The house lost both concerns, and the
   room got no heat at -1 °C. An `Idempotency-Key` header prevents this, but README.md doesn't mention it.
6. **Ordinary winter air is taken for a leak.** A room at 4.8 °C and 80%, with 2 °C and 80% outside, was
   urgent after 12 hours, and again 12 hours after its inspection. Such houses outrank a silent one.
7. **One reading a day can keep a damp room off the list.** A room at 15 °C and 88%, which read 64% once
   each day, had no `still_damp` after two weeks. Its mold score was 40, so it wasn't listed.
8. **When visits have filled memory, their house can't be removed.** With `STET_MEMORY=256M`, one
   caretaker filled it in 8 s, with 13,400 visits of 4,000 characters. Another caretaker's visit then got
   507. So did `DELETE` for that house, even after a restart, until the limit was raised. Reports went on.
9. **An owner can be shown a heater that stopped days ago.** After three days of silence, a room still
   showed `"ordered":"pipe_heater"`. README.md doesn't say that this is only the last report's order.
