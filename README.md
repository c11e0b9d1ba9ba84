# Empty House Airing Service

An HTTP service that tells monitors in vacant houses when to ventilate or guard against frost, and
sends caretakers where the automatic measures aren't working.

## Running it

    stet build
    REGISTRAR_NAME=registry REGISTRAR_PASSWORD='snow on the thatch' tmp/main

It listens on `HOST` and `PORT` (127.0.0.1:8080), and keeps its data in the folder `DATA` (data/).
The two settings above add a *chief registrar*, unless that name has been used. So to give existing
data a chief, start with a new name. In another shell, set up a house and report from it:

```sh
field() { python3 -c "import json, sys; print(json.load(sys.stdin)['$1'])"; }
post() { curl -s "127.0.0.1:8080$2" -H "Authorization: Bearer $1" -H 'Content-Type: application/json' -d "$3"; }

registrar=$(curl -s 127.0.0.1:8080/login -d 'name=registry&password=snow on the thatch' | field token)
owner=$(curl -s 127.0.0.1:8080/join -d 'name=hanako&password=persimmons in autumn' | field id)
house=$(post $registrar /houses '{"owner_id":"'$owner'","address":"神山町1-2","daily_budget_wh":3000}' | field id)
room=$(post $registrar /houses/$house/rooms '{"name":"台所","fan_watts":30,"pipe_heater_watts":60}' | field id)
outdoors=$(post $registrar /houses/$house/outdoors/key '{}' | field key)
kitchen=$(post $registrar /houses/$house/rooms/$room/key '{}' | field key)

post $outdoors /readings '{"temperature_c":15,"humidity_percent":60}'
post $kitchen /readings '{"temperature_c":20,"humidity_percent":85}'   # "fan":true
post $kitchen /readings '{"temperature_c":-1,"humidity_percent":60}'   # "pipe_heater":true
curl -s 127.0.0.1:8080/visit-list -H "Authorization: Bearer $registrar"  # "kind":"frozen_pipes"
```

Data from an earlier release is upgraded as it's opened. Going back needs a backup from before that.

## Routes

Bodies are JSON, and callers send `Authorization: Bearer` with a token or a monitor's key. Everyone
joins as an owner. A registrar may also do what a caretaker may, and a chief what a registrar may.
Monitors' keys go on working when the registrar who issued them is dismissed.

| Route | Who | Body or query |
|-|-|-|
| `POST /join`, `POST /login` | anyone | `name`, `password`. Returns `id` and `token` |
| `POST /logout` | any member | |
| `PUT /password` | any member | `old_password`, `new_password`. Ends all their sessions, and returns a new `token`. A wrong old password gets 403, and a new one that joining would refuse gets 400 |
| `PUT /members/:id/role` | registrar | `role`: `owner`, `caretaker` or `registrar`. Only a chief may change a registrar's, and nobody a chief's |
| `POST /houses` | registrar | `owner_id`, `address`, `daily_budget_wh` |
| `DELETE /houses/:id` | registrar | |
| `POST /houses/:id/rooms` | registrar | `name`, and optionally `fan_watts`, `dehumidifier_watts`, `pipe_heater_watts`, `has_pipes` (true) |
| `PUT /houses/:id/rooms/:room_id` | registrar | Any of those. One that's left out keeps its value. A null wattage takes that appliance out, and a null `name` or `has_pipes` gets 400 |
| `DELETE /houses/:id/rooms/:room_id` | registrar | |
| `POST /houses/:id/rooms/:room_id/key`, `POST /houses/:id/outdoors/key` | registrar | `password`, unless they logged in during the last ten minutes. Returns a `key` that replaces the monitor's last |
| `POST /readings` | monitor | `temperature_c` (-50 to 70), `humidity_percent` (0 to 110, and over 100 is taken as 100). A faulty humidity isn't refused, as below |
| `GET /houses`, `GET /houses/:id` | its owner, caretaker | A list takes `?limit=`, and `?from=` with the last page's `next` |
| `PUT /houses/:id/budget` | its owner | `daily_budget_wh` (0 to 1,000,000) |
| `PUT /houses/:id/water` | its owner | `wanted`: `drained`, `on` or `either` |
| `PUT /houses/:id/airing` | its owner, caretaker | `minutes` (0 to 240) |
| `GET /visit-list` | caretaker | `?limit=`, `?skip=` |
| `POST /houses/:id/visits` | caretaker | Optionally `note`, `water` (`off` or `on`), and room ids in `inspected_rooms`, `cleaned_rooms` and `drained_rooms` |
| `GET /houses/:id/visits` | its owner, caretaker | `?limit=`, `?from=` |
| `GET /healthz` | anyone | Answers 503 while reports can't be saved, as below |

## Monitors

Each room has a monitor, which goes beside the pipes if there are any, and each house has one
outdoors. A report is answered with orders:

    {"fan":true,"dehumidifier":false,"pipe_heater":false,"run_for_seconds":360,"report_in_seconds":300}

The monitor runs what's true and stops the rest. **It has to switch everything off after
`run_for_seconds`,** counted from when it sent the report, unless it has had new orders. A failed
report is safe to send again, though it counts as another reading. A room gets the first of these that
it has and that applies:

| Appliance | When |
|-|-|
| Pipe heater | From 3 °C until the room is back at 5 °C, or while it's -4 °C or colder outside. Never in a drained room |
| Fan | The room is damp, both it and the outdoors are at least 5 °C, and a reading from the last 15 minutes shows a tenth less moisture outside |
| Fan, during an airing | Both the room and the outdoors are at least 5 °C, and a reading from the last 15 minutes shows no more moisture outside |
| Dehumidifier | The room is damp and at least 5 °C |

A room is damp from 70% until it's below 65%. Moisture is compared both as vapor pressure and as
grams in a cubic meter.

**A report has no humidity** if that's null, left out, or a number outside 0 to 110. Its temperature
counts as usual, and its monitor has been heard from, but mold, damp and leaks wait. While it's a room's
latest reading, that room is `unknown`, and gets no fan or dehumidifier. While it's the latest outdoors,
no room gets a fan. The reading shows a null humidity and moisture.

**A report that can't be saved gets no orders, so a full or failing disk stops every heater** within six
minutes. It gets 507 or 503, and a freeze that it showed isn't recorded. `/healthz` answers 503 from such
a report until one is saved, or ten minutes pass with no such failure, and may lag by a second. Nothing
else warns of this at once, so have someone alerted when it fails.

**The budget** is for a day, from midnight in Japan, and nothing is ordered beyond it. Every house
is under a *frost watch* from 1 October through 30 April, and a reading below 10 °C starts one for
that day and three more. Under one, drying only gets what would be left after running every pipe
heater until midnight (for drained rooms, see below). **From May through September, a frost that
follows three mild days can still find the budget spent on drying.** The heater is then refused, and
the house is urgent.

**Mold risk** is a score from 0 to 100. A day at 70%, 80% or 90% adds 1, 3 or 6, or twice that at 20
to 35 °C, and nothing below 5 °C. A day below 65% takes 1 off.

## Airing a house

An airing changes the air before a viewing, even in rooms that are dry or drained. It starts at once
and lasts for its `minutes`, past midnight and through a restart. Each request replaces the last, so 0
ends it. A house shows `airing_until` while it lasts, and null otherwise. Its start and end affect each
room from its next report, so a fan may run six minutes over. It isn't a visit, and has no concern.

**An airing runs no fan while the outdoor air is moister than the room's,** as on a muggy day. For the
budget it counts as drying, so it leaves what's kept for the heaters.

## Draining a house

A visit can shut the water off, and drain any rooms. Draining needs the water off, by that visit or
an earlier one, and otherwise gets 409 with the error `water_on`. A room stays drained until a visit
turns the water on, which refills them all. The owner's wish stands until they change it. A house
shows `water` and `water_wanted`, which start as `on` and `either`, and each room shows `drained`.

A drained room gets no heat, and is dried as a room with no heater would be. It has no
`no_frost_protection` and no new `frozen_pipes` or `failing_heater`, but its other concerns go on. Once
it's refilled, `no_frost_protection` goes by all its readings, and by any refusal that hasn't lapsed.
Shutting the water off alone changes no order or frost warning.

No electricity is kept for a drained room's heater, unless the owner wants the water `on`. **If the
water comes back after drying has spent the day's budget, the heater is refused,** and the house is
urgent. Heaters share what's left, so one in a room that was never drained can be refused too. To
avoid that, ask for the water `on` by the day before.

## The visit list

A house's priority is the sum of its concerns, each counted once, for its worst room.

| Concern | Points | When | Until |
|-|-|-|-|
| `frozen_pipes` | 3000 | A room with pipes reached 0 °C | It's inspected |
| `no_frost_protection` | 2000 | A room may need heat that it isn't getting, as below | |
| `failing_heater` | 2000 | A room reported 1 °C or less, when its previous report was answered with heat | It's inspected |
| `suspected_leak` | 1500 | 12 hours at 80% or more, with a fifth more moisture than outdoors | It's inspected |
| `unchecked_pipes` | 1500 | A visit refilled a drained room, and didn't inspect it | It's inspected, or drained again |
| `silent` | 100 to 872 | A monitor hasn't reported for an hour, or ever. It's 100, plus 4 an hour for a week, plus 100 if they're all silent. Otherwise it's 100 if a monitor's latest reading has no humidity | It reports a humidity |
| `mold` | 4 × the score | The score is 50 or more | It's cleaned, or the score falls |
| `still_damp` | 150 | Damp for 48 hours | It dries, or is inspected |
| `to_drain` | 60 | `drained` is wanted, and the water is on or a room with pipes or a heater isn't drained. It names those rooms | That's done, or the wish changes |
| `to_turn_on` | 60 | `on` is wanted, and the water is off. It names the drained rooms | That's done, or the wish changes |

`no_frost_protection` names each room that has one of these and isn't drained. An inspection clears
none of them.

| The room | Until |
|-|-|
| The budget refused its heater | It sends a report whose heater isn't refused, once the next day has ended or the budget is higher. Or the heater is taken out |
| It has pipes and no heater, and reported 3 °C or less | It reports 5 °C or more |
| It has a heater and a silent monitor, and was near frost or it's freezing outside | It reports, or neither is so |
| It has pipes or a heater, and nothing has been heard from its monitor for over 24 hours, any of that time from October through April | It reports |
| It has a heater, and the outdoor monitor went silent after reporting -4 °C or colder | That monitor reports |

A house's `condition` is `dry`, `damp`, or `unknown` if any monitor is silent or last reported no
humidity.

## What's proved, and what's only tested

The proofs are for requests that don't panic, and for a clock that isn't set back, unless they
mention one. Days and ages are by that clock. They trust the server library's store and sign-in.
What's said of *every route* is proved of each change to the stored data, and checked again as the
server runs. The other proofs are about the functions that routes call. That a route passes them the
right caller, room and time, and just what was sent, and that it sends their answer, is only tested.
A house is *urgent* when its priority is 1,500 or more.

**Fans and drying**
- A fan is only ordered if the latest outdoor reading is at most 15 minutes old, and no moister than
  the room's. Both have to have a humidity. The order can stand for six minutes, whatever the weather
  does next. The formula for moisture is only tested, against a second one and published values.
- A room that's at least 70% and 5 °C, needs no heat, and has a dehumidifier or a fan that the weather
  allows, is dried unless the budget refuses. The budget only refuses an order that doesn't fit beside
  what's kept for the heaters. That the fan comes first, and that drying goes on down to 65%, is only
  tested.
- No fan is ordered below 5 °C, indoors or out. No dehumidifier is ordered without a reading of at least
  65%, and nor is a fan, except during an airing. That a fan otherwise waits for a tenth less moisture
  outside is only tested.

**Airing,** which counts as drying in what's said of the budget and of frost
- On every route, only a house's owner, a caretaker or a registrar starts an airing, or changes or ends
  one that's under way. That each of them can is only tested.
- On every route, an airing's end is only ever set to a time in the next four hours.
- A request starts an airing at once, for just the minutes that were asked for, and the house shows
  `airing_until` until it ends. It isn't proved that changing the rooms, the budget or the wish leaves
  that end alone.
- During an airing, a room's fan is ordered unless the budget refuses it, if the room and a fresh outdoor
  reading are both at least 5 °C, and their humidities show that the outdoor air is no moister.
- A room's report leaves an airing alone if it ends in the next four hours, and forgets any other. So
  setting the clock back can cancel an airing, as well as make it longer.

**The budget**
- An order adds to the day's meter the watts and seconds that the monitor is told to run, less any
  of those seconds that an earlier order paid for.
- On every route, the meter never falls within a day and never rises above the budget, and only a
  house's owner changes the budget.
- Appliances that obey their orders use no more than the budget in a day, whatever is reported and
  whichever answers are lost. That's counted in whole seconds, for a day on which the budget and the
  rooms stay as they are.
- A refit keeps what was paid for each appliance whose wattage stays the same, and for no other.
- If the clock is set back, an appliance's next order leaves it no credit beyond that order. On every
  route, when the meter moves to another date, it keeps the count of the one that it left. That four
  dates are kept, and that each step back loses at most six minutes, is only tested.

**Frost,** where what's said of a room or its heater leaves it out while it's drained
- A room's heater is ordered just when it's needed and the order fits in the budget. It's needed
  from 3 °C until the room is back at 5 °C, and while the latest outdoor reading is at most 15 minutes
  old and -4 °C or colder. That's so with or without a humidity. A room whose heater is needed isn't
  dried instead.
- A reading below 10 °C, indoors or out, turns the frost watch on for that day and three more. On
  every route, none of those days is taken off it. A report after a whole day of silence from all the
  house's monitors starts the watch too, and any other mild reading adds no day.
- From May through September, whatever the clock has done, a report leaves the watch on for at most
  five more days. That a new house starts the watch, and that one lasts its time once a wrong clock is
  put right, is only tested.
- Once drying has been ordered on a date from October through April, or under any other frost watch,
  the budget refuses no heater for the rest of that day, so long as the budget and the rooms stay as
  they are. A refit that leaves the heater alone doesn't end that, and nor does a new wish or a visit
  that refills no room. A refill doesn't either, if the owner has wanted the water on since before
  that drying.
- A heater that the budget refuses makes its house urgent. On every route, that lasts until the next
  day has ended, unless the budget is above the one that last refused it, or the heater is gone. After
  that day, or with that higher budget, the room's first report whose heater isn't refused clears it.
  So if a lowered budget refuses the heater too, putting the budget back counts as raising it. That an
  earlier release's refusals are kept is only tested.
- Pipes with no heater make their house urgent from a reading of 3 °C or less until one of 5 °C or more.
- A house is urgent while a heater's monitor is silent, if its room had reached 3 °C and wasn't yet back
  at 5 °C. That a frost outside also makes such silence urgent is only tested.
- A house with a heater is urgent while its outdoor monitor is silent after -4 °C or colder.
- A house is urgent while a room with pipes or a heater hasn't been heard from for over 24 hours, if any
  of that time was from October through April.
- Which rooms `no_frost_protection` names, and that it's absent when it should be, is only tested.

**Leaks, freezes and failing heaters**
- A reading of 0 °C or less, with or without a humidity, marks a room with pipes as frozen, unless it's
  drained. Noticing a leak is only tested.
- A report marks a heater as failing just when it's 1 °C or less, the room isn't drained, and its
  previous report was answered with heat.
- On every route, a room keeps each of its freeze, its failing heater and its suspected leak, until a new
  visit inspects that room, or the room or its house is removed.

**Draining**
- On every route, a room only becomes drained when a new visit names it in `drained_rooms`, and none
  is drained while the water is on. The water only goes off or on when a new visit says so.
- On every route, a room that stops being drained has unchecked pipes until a new visit inspects it or
  drains it again, or the room or its house is removed. The visit that turns the water on can be that
  inspection, and no earlier one can.
- A house refuses a visit just when it names an unknown room, or drains one and leaves the water on,
  and is then unchanged. Otherwise its water is as the visit says, the named rooms are drained, and
  others stay drained unless the water was turned on. Which refusal is sent is only tested.
- No reading or refit drains or refills a room.
- A house is on the list while its owner's wish isn't met. That it then leaves, and which rooms are
  named, is only tested.

**Silence and the visit list**
- `GET /houses`, `GET /houses/:id` and `GET /visit-list` never show a house as dry while any of its
  monitors is silent or last reported no humidity, nor a room while that's so of its own.
- A house with such a monitor has a priority above 0. While nothing is heard and nobody changes a
  house, that never falls, and it rises when the first monitor goes silent and when the last does.
- A house is urgent just when it has `frozen_pipes`, `no_frost_protection`, `failing_heater`,
  `suspected_leak` or `unchecked_pipes`, so it outranks any house with none of them.
- The list has each house whose priority is above 0, once, with the highest first, and a page is the
  part that was asked for. An entry names every room that has a freeze, a failing heater, a suspected leak
  or unchecked pipes. The rest of an entry, each concern's points and the order of ties are only tested.

**A disk that fails**
- A report only gets orders, or ends a 503 from `/healthz`, once the store has said that it's saved. That
  an unsaved one starts the 503, and how long that lasts, is only tested.

**Who may do what**
- `GET /houses` lists only houses that the caller owns, unless they're a caretaker or a registrar.
  That it lists all of those is only tested.
- `GET /houses/:id` is answered for its owner, a caretaker or a registrar. Any other member who asks
  for it or its visits is refused just as if there were no such house. That no other reply gives away
  a house, or what happens in it, is only tested. How long a reply takes isn't checked.
- On every route, only a registrar adds or removes a house or changes its rooms, and only a caretaker
  or a registrar records a visit. Only a house's owner changes the wish for its water.
- No route gives a role above a registrar's. Whose role each member may change is only tested.
- Only the handler of `POST /readings` records a reading. That it takes a monitor's key, which reports
  only for its own place, is only tested.

**Also only tested:** that a report with a faulty humidity is accepted, that mold, damp and leaks then
wait, that a damp room is shown as damp, that mold or lasting damp lists a house, the figure in
`used_today_wh`, the rates of the mold score, changing a password, opening an earlier release's data, and
surviving crashes and simultaneous requests. No threshold has been tried on a real house.
