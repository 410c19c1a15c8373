// How a scene posts and changes an outage, and reads the reply.
//
// A scene's times are in minutes from its start, so it's minute 0 until the scene moves the clock.
// Minute 600 is far enough ahead that nothing near it has begun.
import json
import time { Timestamp }
import server/scenarios { Reply, TestClient }
import /src/minutes

pub const week = 7 * minutes.per_day

// A simulated clock always starts within this minute.
fn minute_zero() -> Moment { time.parse("2027-03-01T09:00:00Z") else panic("it's a time") }

// A time as the API writes it.
pub fn at(minute: Int, seconds: Int = 0) -> Text {
  "{Timestamp.of(minute_zero() + 1m * minute + 1s * seconds)}"
}

pub fn minute_of(field: json.Node) -> Int {
  moment = time.parse(field.text()) else panic("it isn't a time")
  (moment - minute_zero()).seconds() / 60
}

// The minute, or "null".
pub fn shown_minute(field: json.Node) -> Text {
  if field.opt_text() is none { "null" } else { "{minute_of(field)}" }
}

// The body of a new post, which is a full stop unless it has a rate.
pub fn outage(from: Int, until: Int, rate: Int = 0, hold: Int? = none, note: Str? = none) -> Text {
  var body = json.object()
    .put("starts_at", at(from))
    .put("ends_at", at(until))
    .put("pump_liters_per_minute", rate)
  if hold is some(minute) { body = body.put("hold_upstream_from", at(minute)) }
  if note is some(text) { body = body.put("note", text) }

  body.finish()
}

// Makes a post that has to be accepted, by default at the station that the client is named for.
pub fn post(client: TestClient, body: Str, station: Str? = none) -> Reply {
  reply = client.post("/stations/{station else client.name}/outages", body)
  expect reply.status() == 201
  reply
}

pub fn id_of(posted: Reply) -> Text { posted.text_at("outage.id") }
pub fn path_of(posted: Reply) -> Text { "/outages/{id_of(posted)}" }

// The body of a PATCH.
pub fn new_times(from: Int? = none, until: Int? = none, hold: Int? = none) -> Text {
  var body = json.object()
  if from is some(minute) { body = body.put("starts_at", at(minute)) }
  if until is some(minute) { body = body.put("ends_at", at(minute)) }
  if hold is some(minute) { body = body.put("hold_upstream_from", at(minute)) }

  body.finish()
}

pub const no_hold = `{"hold_upstream_from":null}`

// Adds a null hold to the body of a post or a PATCH.
pub fn with_no_hold(body: Str) -> Text { body.replace("}", `,"hold_upstream_from":null}`) }

// As in "409 settled".
pub fn refusal(reply: Reply) -> Text { "{reply.status()} {reply.text_at("error")}" }

// Sends a PATCH that has to be refused, and its trial in just the same way. Returns the refusal.
pub fn refused_patch(client: TestClient, path: Str, body: Str) -> Text {
  (trial, real) = (client.post("{path}/trial", body), client.patch(path, body))
  expect trial.status() == real.status() and trial.body == real.body
  refusal(real)
}

// The minute of the early hold that a reply shows, or "null", or else its refusal.
pub fn hold_of(reply: Reply) -> Text {
  if reply.status() >= 400 { return refusal(reply) }
  shown_minute(json.parse(reply.json_at("outage.hold_upstream_from")).root())
}

// Each entry of a trial's `spills`, as its station and its liters before and after.
pub fn spills(trial: Reply) -> List<(Text, Int, Int)> {
  expect trial.status() == 200
  json.parse(trial.body).at("spills").items().map(it => {
    (copy it.at("station").text(), it.at("liters_before").int(), it.at("liters_after").int())
  })
}
