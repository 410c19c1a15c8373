// How a scene reads an inbox or a forecast. Each helper that's about one notice takes the first in
// the client's inbox.
import json
import server/scenarios { Reply, TestClient }
import ./requests { shown_minute }

pub fn inbox_size(client: TestClient) -> Int { client.get("/inbox").int_at("notices.size") }
pub fn revision(client: TestClient) -> Int { client.get("/inbox").int_at("notices.0.revision") }
pub fn status(client: TestClient) -> Text { client.get("/inbox").text_at("notices.0.status") }

pub fn is_all_clear(client: TestClient) -> Bool {
  client.get("/inbox").json_at("notices.0.is_all_clear") == "true"
}

pub fn acknowledge(client: TestClient, station: Str, seen: Int) -> Reply {
  client.post("/stations/{station}/acknowledgment", json.object().put("revision", seen).finish())
}

// Acknowledges the notice of the station that the client is named for, as it now stands.
pub fn acknowledge_latest(client: TestClient) {
  expect acknowledge(client, client.name, revision(client)).status() == 200
}

// One list of a station's forecast, each as "from..until", and then these fields.
pub fn periods(client: TestClient, station: Str, list: Str, fields: [Str] = []) -> List<Text> {
  forecast = json.parse(client.get("/stations/{station}/forecast").body)
  forecast.at(list).items().map(it => {
    amounts = fields.map(field => " {it.at(field).int()}").join("")
    "{shown_minute(it.at("from"))}..{shown_minute(it.at("until"))}{amounts}"
  })
}

pub const rates = ["min_liters_per_minute", "max_liters_per_minute"]

// Each is as in "revision 3: at 640, was 660, by lead-in + repair", which names posts by their
// notes.
pub fn warnings(client: TestClient) -> List<Text> {
  inbox = json.parse(client.get("/inbox").body)
  inbox.at("notices").item(0).at("brought_forward").items().map(warning => {
    (from, was) = (shown_minute(warning.at("overflow_at")), shown_minute(warning.at("was")))
    causes = notes_of(inbox, warning.at("caused_by")).join(" + ")
    "revision {warning.at("revision").int()}: at {from}, was {was}, by {causes}"
  })
}

// The notes of the posts in `held_for`.
pub fn held_for(client: TestClient) -> List<Text> {
  inbox = json.parse(client.get("/inbox").body)
  notes_of(inbox, inbox.at("notices").item(0).at("held_for"))
}

// The inbox has to list each of these posts.
fn notes_of(inbox: json.Doc, ids: json.Node) -> List<Text> {
  var notes = Map<Text, Text>()
  for post in inbox.at("outages").items() { notes[post.at("id").text()] = post.at("note").text() }

  ids.items().map(id => notes.get(id.text()) else panic("it isn't listed"))
}

// Whether neither mill nor works has an overflow ahead.
pub fn is_dry(client: TestClient) -> Bool {
  ["mill", "works"].all(station => periods(client, station, "overflows").is_empty())
}
