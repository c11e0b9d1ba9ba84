# Empty House Airing Service

This HTTP service is for a rural Japanese registry that looks after empty houses until new residents
are found. It decides when each room's fan, dehumidifier or pipe heater should run, within a daily
budget of electricity. Where that isn't working, it puts the house on a ranked list of visits.

## Who uses it

- A **monitor** is a device that reports the temperature and humidity every five minutes. Each room has
  one, which also switches that room's appliances, and each house has one outdoors.
- An **owner** sees their own houses, sets their budgets, and says whether they want the water drained
  or on. They can also have a house aired.
- A **caretaker** sees every house and the visit list, records visits, and can have any house aired.
- A **registrar** can do all that a caretaker can. They also register houses and rooms, give monitors
  their keys, and appoint caretakers and registrars. A **chief** registrar can dismiss registrars too.

Every person with an account is a *member*, and joins as an owner.

## Running it

Build the server, and start it with the name and password of its first chief registrar:

```sh
stet build
REGISTRAR_NAME=registry REGISTRAR_PASSWORD='snow on the thatch' tmp/main
```

Then run this in another shell, which needs curl and Python 3. It registers a house with a kitchen, and
reports as its two monitors would. It's for a new server, since Hanako can only join once.

```sh
field() { python3 -c "import json, sys; print(json.load(sys.stdin)['$1'])"; }
get() { curl -s -w '\n' "127.0.0.1:8080$2" -H "Authorization: Bearer $1"; }
post() { curl -s -w '\n' "127.0.0.1:8080$2" -H "Authorization: Bearer $1" -H 'Content-Type: application/json' -d "$3"; }

registrar=$(curl -s 127.0.0.1:8080/login -d 'name=registry&password=snow on the thatch' | field token)
owner=$(curl -s 127.0.0.1:8080/join -d 'name=hanako&password=persimmons in autumn' | field id)
house=$(post $registrar /houses '{"owner_id":"'$owner'","address":"神山町1-2","daily_budget_wh":3000}' | field id)
room=$(post $registrar /houses/$house/rooms '{"name":"台所","fan_watts":30,"pipe_heater_watts":60}' | field id)
outdoors=$(post $registrar /houses/$house/outdoors/key '{}' | field key)
kitchen=$(post $registrar /houses/$house/rooms/$room/key '{}' | field key)

post $outdoors /readings '{"temperature_c":15,"humidity_percent":60}'
post $kitchen /readings '{"temperature_c":20,"humidity_percent":85}'
post $kitchen /readings '{"temperature_c":-1,"humidity_percent":60}'
get $registrar /visit-list
```

It prints these four answers, though your ids will differ:

```json
{"fan":false,"dehumidifier":false,"pipe_heater":false,"run_for_seconds":360,"report_in_seconds":300}
{"fan":true,"dehumidifier":false,"pipe_heater":false,"run_for_seconds":360,"report_in_seconds":300}
{"fan":false,"dehumidifier":false,"pipe_heater":true,"run_for_seconds":360,"report_in_seconds":300}
{"houses":[{"house_id":"06648975a779986b0d55a1b4c58f3cb0","address":"神山町1-2","priority":3000,"condition":"dry","concerns":[{"kind":"frozen_pipes","points":3000,"rooms":[{"id":"06648975a8b9e843c898f3b3cf01f83f","name":"台所"}]}]}],"total":1}
```

The outdoor monitor has nothing to run. The damp kitchen gets its fan, because the outdoor air is drier.
At -1 °C it gets its pipe heater instead, and the house goes on the visit list for frozen pipes.

The server listens on `HOST` and `PORT` (127.0.0.1:8080), and keeps its data in the folder `DATA` (data/).
It only adds the chief if nobody has that name, so to give existing data a chief, start with a new name.
Data from an earlier release is upgraded as it's opened. Going back needs a backup from before that.

## Routes

Bodies are JSON, and callers send `Authorization: Bearer` with a member's token or a monitor's key.
Monitors' keys go on working when the registrar who issued them is dismissed.

| Route | Who | Body or query |
|-|-|-|
| `POST /join`, `POST /login` | anyone | `name`, `password`. Returns `id` and `token` |
| `POST /logout` | any member | |
| `PUT /password` | any member | `old_password`, `new_password`. Ends all their sessions, and returns a new `token`. A wrong old password gets 403, and a new one that joining would refuse gets 400 |
| `PUT /members/:id/role` | registrar | `role`: `owner`, `caretaker` or `registrar`. Only a chief may change a registrar's, and nobody a chief's |
| `POST /houses` | registrar | `owner_id`, `address`, `daily_budget_wh` |
| `DELETE /houses/:id` | registrar | |
| `POST /houses/:id/rooms` | registrar | `name`, and optionally `fan_watts`, `dehumidifier_watts`, `pipe_heater_watts`, `has_pipes` (true) |
| `PUT /houses/:id/rooms/:room_id` | registrar | Any of those, which *refits* the room. One that's left out keeps its value. A null wattage takes that appliance out, and a null `name` or `has_pipes` gets 400 |
| `DELETE /houses/:id/rooms/:room_id` | registrar | |
| `POST /houses/:id/rooms/:room_id/key`, `POST /houses/:id/outdoors/key` | registrar | `password`, unless they logged in during the last ten minutes. Returns a `key` that replaces the monitor's last |
| `POST /readings` | monitor | `temperature_c` (-50 to 70), `humidity_percent` (0 to 110, and over 100 is taken as 100). A faulty humidity isn't refused, as below |
| `GET /houses`, `GET /houses/:id` | its owner, caretaker | A list takes `?limit=`, and `?from=` with the last page's `next` |
| `PUT /houses/:id/budget` | its owner | `daily_budget_wh` (0 to 1,000,000) |
| `PUT /houses/:id/water` | its owner | `wanted`: `drained`, `on` or `either` |
| `PUT /houses/:id/airing` | its owner, caretaker | `minutes` (0 to 240) |
| `GET /visit-list` | caretaker | `?limit=`, `?skip=` |
| `POST /houses/:id/visits` | caretaker | Optionally `note`, `water` (`off` or `on`), and room ids in `inspected_rooms`, `cleaned_rooms` and `drained_rooms` |
| `GET /houses/:id/visits` | its owner, caretaker | `?limit=`, `?from=` |
| `GET /healthz` | anyone | Answers 503 while reports can't be saved, as below |

**A visit that may be sent twice needs an `Idempotency-Key` header,** with a value of its own that's the
same each time. For a day, a repeat is then not recorded again. Without the header it counts as a new
visit, so a late repeat can mark refilled pipes as drained, and clear a newer freeze or failing heater.

In a house's view, a room's `ordered` and `refused_by_budget` are only what came of its last report. They
don't say what's running now, and may be days old.

## Monitors

A room's monitor goes beside the pipes, if there are any. Each report is answered with orders:

    {"fan":true,"dehumidifier":false,"pipe_heater":false,"run_for_seconds":360,"report_in_seconds":300}

The monitor runs what's true and stops the rest. **It has to switch everything off after
`run_for_seconds`,** counted from when it sent the report, unless it has had new orders. A failed
report is safe to send again, though it counts as another reading. A room gets the first of these that
it has and that applies, or nothing if the budget refuses that one:

| Appliance | When |
|-|-|
| Pipe heater | From 3 °C until the room is back at 5 °C, or while a reading from the last 15 minutes shows -4 °C or colder outside. Never in a drained room |
| Fan | The room is damp, both it and the outdoors are at least 5 °C, and a reading from the last 15 minutes shows a tenth less moisture outside |
| Fan, during an airing | Both the room and the outdoors are at least 5 °C, and a reading from the last 15 minutes shows no more moisture outside |
| Dehumidifier | The room is damp and at least 5 °C |

A room is damp from 70% until it's below 65%. Moisture is compared both as vapor pressure and as
grams in a cubic meter.

**A report has no humidity** if that's null, left out, or a number outside 0 to 110. Its temperature
counts as usual, and its monitor has been heard from, but mold, damp and leaks wait. While it's a room's
latest reading, that room is `unknown`, and gets no fan or dehumidifier. While it's the latest outdoors,
no room gets a fan. The reading shows a null humidity and moisture.

**A report that can't be saved gets no orders, so a full or failing disk stops every heater** within six
minutes. It gets 507 or 503, and a freeze that it showed isn't recorded. `/healthz` answers 503 from such
a report until one is saved, or ten minutes pass with no such failure, and may lag by a second. Nothing
else warns of this at once, so have someone alerted when it fails.

**The budget** is for a day, from midnight in Japan. The service adds up the electricity that it orders
for each house, and that count is the house's *meter*. It comes from the appliances' wattages, and isn't
measured. Nothing is ordered that would take the meter over the budget, even for frost.

Every house is under a *frost watch* from 1 October through 30 April, and a reading below 10 °C, indoors or
out, starts one for that day and three more. Under one, drying only gets what would be left after running
every pipe heater until midnight (for drained rooms, see below). **From May through September, a frost that
follows three mild days can still find the budget spent on drying.** The heater is then refused, and
the house goes on the visit list as urgent.

**Mold risk** is a score from 0 to 100. A day at 70%, 80% or 90% adds 1, 3 or 6, or twice that at 20
to 35 °C, and nothing below 5 °C. A day below 65% takes 1 off.

## Airing a house

An airing changes the air before a viewing, even in rooms that are dry or drained. It starts at once
and lasts for its `minutes`, past midnight and through a restart. Each request replaces the last, so 0
ends it. A house shows `airing_until` while it lasts, and null otherwise. Its start and end affect each
room from its next report, so a fan may run six minutes over. It isn't a visit, and has no concern.

**An airing runs no fan while the outdoor air is moister than the room's,** as on a muggy day. For the
budget it counts as drying, so it leaves what's kept for the heaters.

## Draining a house

A visit can shut the water off, and drain any rooms. Draining needs the water off, by that visit or
an earlier one, and otherwise gets 409 with the error `water_on`. A room stays drained until a visit
turns the water on, which refills them all. The owner's wish stands until they change it. A house
shows `water` and `water_wanted`, which start as `on` and `either`, and each room shows `drained`.

A drained room gets no heat, and is dried as a room with no heater would be. It has no
`no_frost_protection` and no new `frozen_pipes` or `failing_heater`, but its other concerns go on. Once
it's refilled, `no_frost_protection` goes by all its readings, and by any refusal that hasn't lapsed.
Shutting the water off alone changes no order or frost warning.

No electricity is kept for a drained room's heater, unless the owner wants the water `on`. **If the
water comes back after drying has spent the day's budget, the heater is refused,** and the house is
urgent. Heaters share what's left, so one in a room that was never drained can be refused too. To
avoid that, ask for the water `on` by the day before.

## The visit list

A house's priority is the sum of its concerns, each counted once, for its worst room. A house is *urgent*
at 1,500 points, which it reaches just when it has one of the first five.

| Concern | Points | When | Until |
|-|-|-|-|
| `frozen_pipes` | 3000 | A room with pipes reached 0 °C | It's inspected |
| `no_frost_protection` | 2000 | A room may need heat that it isn't getting, as below | |
| `failing_heater` | 2000 | A room reported 1 °C or less, when its previous report was answered with heat | It's inspected |
| `suspected_leak` | 1500 | 12 hours at 80% or more, with a fifth more moisture than outdoors | It's inspected |
| `unchecked_pipes` | 1500 | A visit refilled a drained room, and didn't inspect it | It's inspected, or drained again |
| `silent` | 100 to 872 | A monitor hasn't reported for an hour, or ever. It's 100, plus 4 an hour for a week, plus 100 if they're all silent. Otherwise it's 100 if a monitor's latest reading has no humidity | It reports a humidity |
| `mold` | 4 × the score | The score is 50 or more | It's cleaned, or the score falls |
| `still_damp` | 150 | Damp for 48 hours | It dries, or is inspected |
| `to_drain` | 60 | `drained` is wanted, and the water is on or a room with pipes or a heater isn't drained. It names those rooms | That's done, or the wish changes |
| `to_turn_on` | 60 | `on` is wanted, and the water is off. It names the drained rooms | That's done, or the wish changes |

`no_frost_protection` names each room that has one of these and isn't drained. An inspection clears
none of them.

| The room | Until |
|-|-|
| The budget refused its heater | It sends a report whose heater isn't refused, once the next day has ended or the budget is higher. Or the heater is taken out |
| It has pipes and no heater, and reported 3 °C or less | It reports 5 °C or more |
| It has a heater and a silent monitor, and was near frost or it's freezing outside | It reports, or neither is so |
| It has pipes or a heater, and nothing has been heard from its monitor for over 24 hours, any of that time from October through April | It reports |
| It has a heater, and the outdoor monitor went silent after reporting -4 °C or colder | That monitor reports |

A house's `condition` is `dry`, `damp`, or `unknown` if any monitor is silent or last reported no
humidity.

## What's proved

`stet prove --thorough` proves these for every input. The proofs leave out requests that panic and a clock
that's set back, and they trust the server library's store and sign-in.

- **Fans.** A fan is only ordered if the latest outdoor reading is at most 15 minutes old, and no moister
  than the room's. Both have to have a humidity, and be at least 5 °C.
- **Drying.** A room that's at least 70% and 5 °C, needs no heat, and has a dehumidifier or a fan that the
  weather allows, is dried unless the budget refuses.
- **Airing.** An airing is only set to end within four hours. During one, only the budget holds back a fan
  that the weather allows.
- **The budget.** No order takes the meter over the budget. On a day when nothing happens but reports,
  appliances that obey their orders stay within the budget, counted in whole seconds, even if answers are lost.
- **Heat.** A heater is ordered just when the table of appliances says so and its order fits in the budget,
  with or without a humidity.
- **Frost before drying.** Under a frost watch, drying and airing leave enough to run the heater of every
  undrained room until midnight. No later report takes that away.
- **Missing heat.** Pipes near frost with no heater make a house urgent, unless their room is drained. So
  does a refused heater, or over a day's silence in October to April from a room with pipes or a heater.
- **Inspections.** A freeze, a failing heater or a suspected leak keeps its house urgent until that room is
  inspected or removed.
- **Draining.** Only a visit that names a room drains it, and none is drained while the water is on. A refilled
  room keeps its house urgent until it's inspected, drained again or removed.
- **Silence.** A house is never shown as dry while a monitor is silent or last reported no humidity, and
  its priority is then above 0. That never falls while nothing is heard and nobody changes the house.
- **The visit list.** It has each house whose priority is above 0, once, with the highest first.
- **Privacy.** An owner's list has nobody else's house. If they ask for one, or for its visits, they're
  refused just as if it didn't exist.
- **Who may change what.** Only registrars add or remove houses and change their rooms, and only they and
  caretakers record visits. Only a house's owner changes its budget or its wish for the water, and no other
  owner starts or ends its airing.

## What's only tested

`stet test --thorough --scripts` tests the rest, including these:

- Each route passes on the right caller, room, time and values to the proved code, and sends its answer.
- The formula for moisture, which the proofs about fans rely on, matches a second one and published values.
- Leaks, mold and lasting damp are noticed, and a damp room is shown as damp.
- Drying goes on down to 65%, and uses a fan before a dehumidifier if there's a tenth less moisture outside.
- Appliances stay within the budget on a day that also has visits, wishes or airings.
- Each concern has the points in its table, names just the right rooms, and ends when it should.
- A report with a faulty humidity is accepted, and a refit changes only what was sent.
- A monitor's key reports only for its own place, no other reply gives a house away, and roles and passwords
  change as the table of routes says.
- `/healthz` fails while reports can't be saved, and then recovers.
- The server opens earlier releases' data, and copes with crashes, wrong clocks and simultaneous requests.

No threshold has been tried on a real house, and nothing checks whether a reply's timing gives a house away.
