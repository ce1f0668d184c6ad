// Shares the cost of purchases among the hotels.
import server/http
import server/verbs { Verbs }
import ./statement

pub fn add_routes(edit router: http.Router<Text>) {
  router.query("GET /reports/charges", statement.draft)
}
