// How a scene reads an inbox or a forecast. Each helper that's about one notice takes the first in
// the client's inbox.
import json
import server/scenarios { Reply, TestClient }
import ./requests { shown_minute }

pub fn inbox_size(client: TestClient) -> Int { client.get("/inbox").int_at("notices.size") }
pub fn revision(client: TestClient) -> Int { client.get("/inbox").int_at("notices.0.revision") }
pub fn status(client: TestClient) -> Text { client.get("/inbox").text_at("notices.0.status") }

pub fn is_all_clear(client: TestClient) -> Bool {
  client.get("/inbox").json_at("notices.0.is_all_clear") == "true"
}

pub fn acknowledge(client: TestClient, station: Str, seen: Int) -> Reply {
  client.post("/stations/{station}/acknowledgment", json.object().put("revision", seen).finish())
}

// Acknowledges the notice of the station that the client is named for, as it now stands.
pub fn acknowledge_latest(client: TestClient) {
  expect acknowledge(client, client.name, revision(client)).status() == 200
}

// One list of a station's forecast, each as "from..until", and then these fields.
pub fn periods(client: TestClient, station: Str, list: Str, fields: [Str] = []) -> List<Text> {
  forecast = json.parse(client.get("/stations/{station}/forecast").body)
  forecast.at(list).items().map(it => {
    amounts = fields.map(field => " {it.at(field).int()}").join("")
    "{shown_minute(it.at("from"))}..{shown_minute(it.at("until"))}{amounts}"
  })
}

pub const rates = ["min_liters_per_minute", "max_liters_per_minute"]
