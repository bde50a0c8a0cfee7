// The routes for posting and reading towns.
import error
import json { Json }
import server/http { Anyone, Created, Reply, Request, Response, Staff }
import server/verbs { Verbs }
import ./calendar
import ./drawing
import ./geometry { Point }
import ./ground { Ground }
import ./network { Network }
import ./obstacle { clearance }
import ./paging { Page, Wanted }
import ./refusals
import ./state { database, Week }
import ./town { Name, Target, Town }

pub fn add_routes(edit router: http.Router<Text>) {
  router.write("POST /towns", post)
  router.read("GET /towns", list)
  router.read("GET /towns/:town_id", show)
  router.read("GET /towns/:town_id/map.svg", draw)
}

data WeekReply is Json { id: Text, closes_at: Moment, town: Town }

// A town can't be changed later, so it's refused unless some course can be run in it.
fn check_can_be_run(town: Town) {
  network = Network(Ground(town.streets, []))
  search = network.search_from(network.spot(town.start))
  var stops: List<(Text, Point)> = [("start", town.start), ("finish", town.finish)]
  for i, landmark in town.landmarks { stops.push(("landmarks[{i}]", landmark.at)) }
  for (field, at) in stops {
    if not network.ground.has_room_at(at) {
      fail refusals.of_field(
        field,
        "off_street",
        "it isn't on a street, {clearance} cm from the curb",
      )
    }

    if network.distance_to(search, network.spot(at)) is none {
      fail refusals.of_field(field, "unreachable", "it can't be reached from the start")
    }
  }
}

const default_longest_barrier_cm = 2500

fn post(measurer: Staff<Text>, request: Request, sent: Town) -> Response {
  longest_barrier_cm = sent.longest_barrier_cm else default_longest_barrier_cm
  town = Town { ..sent, longest_barrier_cm }
  request.compute(() => check_can_be_run(town))
  database.write(request, measurer, (state, tx) => {
    (id, closes_at) = (tx.new_id(), calendar.closing_time(tx.now))
    state.weeks.insert(id, Week { town, closes_at })
    Created(WeekReply { id, closes_at, town }).respond()
  })
}

data Listing is Json { id: Text, name: Name, target_cm: Target, closes_at: Moment }

// The newest comes first.
fn list(_: Anyone, request: Request, wanted: Wanted) -> Page<Listing> {
  database.read(request, state => {
    page = state.weeks.all().reversed().page(wanted.from, wanted.limit, (id, week) => {
      Listing {
        id,
        name: week.town.name,
        target_cm: week.town.target_cm,
        closes_at: week.closes_at,
      }
    })

    Page { items: page.items, next: page.next }
  })
}

fn show(_: Anyone, town_id: Str) -> WeekReply {
  Week { town, closes_at } = error.found(database.state().weeks.get(town_id))
  WeekReply { id: town_id, closes_at, town }
}

fn draw(_: Anyone, town_id: Str) -> Response {
  week = error.found(database.state().weeks.get(town_id))
  http.bytes(200, "image/svg+xml", drawing.of_town(week.town).into_bytes())
}
