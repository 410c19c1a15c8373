// How a scene reads an inbox or a forecast. Each helper that's about one notice takes the first in
// the client's inbox.
import server/scenarios { TestClient }

pub fn inbox_size(client: TestClient) -> Int { client.get("/inbox").int_at("notices.size") }
