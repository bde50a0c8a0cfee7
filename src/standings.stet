// The route for a town's ranking, which anyone may read.
import error
import json { Json }
import time { Date }
import server/http { Anyone, Request }
import server/verbs { Verbs }
import ./paging { Page, Wanted }
import ./ranking { Score }
import ./state { database, place_in }
import ./town { Target }

pub fn add_routes(edit router: http.Router<Text>) {
  router.read("GET /towns/:town_id/standings", list)
}

data Standing is Json {
  rank: Int,
  player: Text,
  night: Date,
  total_cm: Int,
  over_cm: Int,
  barriers: Int,
  turns: Int,
}

fn standing(rank: Int, player: Str, score: Score, target_cm: Target) -> Standing {
  claim result.total_cm == score.total_cm and target_cm + result.over_cm == score.total_cm
  claim (result.night, result.barriers, result.turns) == (score.night, score.barriers, score.turns)

  Score { night, total_cm, barriers, turns, .. } = score
  Standing { rank, player, night, total_cm, over_cm: total_cm - target_cm, barriers, turns }
}

fn list(_: Anyone, request: Request, town_id: Str, wanted: Wanted) -> Page<Standing> {
  players = database.members()
  database.read(request, state => {
    target_cm = error.found(state.weeks.get(town_id)).town.target_cm
    ranked = state.standings.all_by(it => it.place).under(town_id)
    page = ranked.page(wanted.from, wanted.limit, ((player_id, _), score) => {
      player = try players.get(player_id)  // One who has just left may still have a row.
      ahead = state.standings.all_by(it => it.place).under(town_id).before(place_in(town_id, score))
      standing(ahead.count() + 1, player.name, score, target_cm)
    })

    Page { items: page.items, next: page.next }
  })
}
