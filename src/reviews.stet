// Change managers assess requested windows, and decide on them.
import server/db { Tx }
import server/http
import server/row_ids { Id }
import server/verbs { Verbs }
import ./access { User, Windows }
import ./calendar { Calendar }
import ./reports { Assessment }
import ./services
import ./windows

pub fn add_routes(edit router: http.Router<Text>) {
  router.read("GET /windows/:id/assessment", assess)
}

fn load_calendar(user: User, edit tx: Tx) -> Calendar {
  catalog = services.load_catalog(user, edit tx)
  Calendar.load(user, edit tx, catalog)
}

fn assess(user: User, request: http.Request, id: Id<Windows>) -> Assessment {
  (window, calendar) =
    db.snapshot(tx => (windows.find(user, edit tx, id), load_calendar(user, edit tx)))
  request.compute(() => reports.assess(calendar, window))
}
