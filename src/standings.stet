// The route for a town's ranking, which anyone may read.
import error
import json { Json }
import time { Date }
import server/http { Anyone, Request }
import server/verbs { Verbs }
import ./paging { Page, Wanted }
import ./ranking { Score }
import ./state { database, place_in }

pub fn add_routes(edit router: http.Router<Text>) {
  router.read("GET /towns/:town_id/standings", list)
}

data Standing is Json {
  rank: Int,
  player: Text,
  night: Date,
  total_cm: Int,
  over_cm: Int,
  barriers: Int,
  turns: Int,
}

fn list(_: Anyone, request: Request, town_id: Str, wanted: Wanted) -> Page<Standing> {
  players = database.members()
  database.read(request, state => {
    target_cm = error.found(state.weeks.get(town_id)).town.target_cm
    ranked = state.standings.all_by(it => it.place).under(town_id)
    page = ranked.page(wanted.from, wanted.limit, ((player_id, _), score) => {
      player = try players.get(player_id)  // One who has just left may still have a row.
      ahead = state.standings.all_by(it => it.place).under(town_id).before(place_in(town_id, score))
      Score { night, total_cm, barriers, turns, .. } = score
      (rank, over_cm) = (ahead.count() + 1, total_cm - target_cm)
      Standing { rank, player: player.name, night, total_cm, over_cm, barriers, turns }
    })

    Page { items: page.items, next: page.next }
  })
}
