// The routes for posting a town.
import json { Json }
import server/http { Created, Reply, Request, Response, Staff }
import server/verbs { Verbs }
import ./calendar
import ./state { database, Week }
import ./town { Town }

pub fn add_routes(edit router: http.Router<Text>) { router.write("POST /towns", post) }

data WeekReply is Json { id: Text, closes_at: Moment, town: Town }

fn post(measurer: Staff<Text>, request: Request, town: Town) -> Response {
  database.write(request, measurer, (state, tx) => {
    (id, closes_at) = (tx.new_id(), calendar.closing_time(tx.now))
    state.weeks.insert(id, Week { town, closes_at })
    Created(WeekReply { id, closes_at, town }).respond()
  })
}
