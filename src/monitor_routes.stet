// The route that monitors report to, and those that give them their keys.
import json { Json }
import server/account
import server/api_keys
import server/http { Request, Response, SignedIn, Staff }
import server/members
import server/rules
import server/saved_state
import server/verbs { Verbs }
import ./access { Place }
import ./air { Air, Percent, Tenths }
import ./health { Health }
import ./state { database }

pub fn add_routes(edit router: http.Router<Text>) {
  // A monitor's key works only here, and a person's session doesn't.
  router.with(
    http.Options { caller_kinds: ["team_key"] },
    group => group.write("POST /readings", report),
  )

  router.with(members.slow, group => {
    group.write("POST /houses/:id/outdoors/key", issue_outdoor_key)
    group.write("POST /houses/:id/rooms/:room_id/key", issue_room_key)
  })
}

fn issue_outdoor_key(registrar: Staff<Text>, request: Request, id: Str) -> Response {
  issue_key(registrar, request, Place { house_id: id, room_id: none })
}

fn issue_room_key(registrar: Staff<Text>, request: Request, id: Str, room_id: Str) -> Response {
  issue_key(registrar, request, Place { house_id: id, room_id })
}

// A place has one key, so a new one ends the last. A key outlasts the session that made it, so ten
// minutes after logging in, a registrar has to send their password.
fn issue_key(registrar: Staff<Text>, request: Request, place: Place) -> Response {
  (caller, owner) = (http.caller_of_staff(registrar), place.key_owner())
  password = account.password_if_sent(request)
  api_keys.create(
    request,
    caller,
    password,
    "monitor",
    database,
    password_grace: 600s,
    rights: :team(owner),
    respond: (state, tx, key) => {
      house = access.find_house(state, access.writer_for(tx), place.house_id).house
      if place.room_id is some(room_id) { _ = house.find_room(room_id) }
      for other in api_keys.list(tx.members, :team(owner)) {
        if other.id != key.id { api_keys.revoke(edit tx, :team(owner), other.id) }
      }

      http.json(201, "\{}")  // The library adds "key".
    },
  )
}

// Sensors send any number of places, so these are floats until they're rounded.
type SentCelsius = F64 where -50.0 <= it <= 70.0
type SentPercent = F64 where 0.0 <= it <= 110.0

// A faulty humidity sensor may send any number at all, even one that's too large for a float.
data Report is Json { temperature_c: SentCelsius, humidity_percent: json.Number? }

fn Report.air(self) -> Air {
  Air { temperature: to_tenths(@temperature_c), humidity: @humidity() }
}

fn Report.humidity(self) -> Percent? {
  percent = try SentPercent.of(try @humidity_percent?.float())
  min(to_tenths(percent), 100)  // A wet sensor reads a little over.
}

fn to_tenths(value: F64) -> Tenths {
  Tenths.from_float(value, :half_even) else panic("a report's numbers are small")
}

// A report is safe to repeat, and a stored answer would be out of date, so it has no idempotency
// key.
fn report(caller: SignedIn<Text>, request: Request, sent: Report) -> Response {
  // A report only gets orders, or counts as a sign of health, once it has been saved.
  claim if succeeds { saved_state.Database.write returned _ }
  claim before Health.note_saved() { saved_state.Database.write returned _ }

  air = sent.air()
  author = rules.caller(caller).ignore_idempotency_key()
  response = database.write(request, author, (state, tx) => {
    orders = access.change_monitored_house(
      edit state,
      tx,
      caller,
      (house, room_id) => match room_id {
        some(id) => house.report_room(house.find_room(id), air, tx.now)
        none => house.report_outdoors(air, tx.now)
      },
    )

    http.json_of(200, orders)
  }) catch failure {
    // The key is checked again in the change, and gets 401 if it has just ended.
    if failure.status != 401 { Health.note_unsaved(Clock.monotonic()) }
    fail failure
  }

  Health.note_saved()
  response
}
