// The routes for a player's own courses.
part proofs/privacy

import error { Sentence }
import json { Json }
import time { Date }
import server/http { Request, Response, SignedIn }
import server/private_rows { Private }
import server/rules
import server/verbs { Verbs }
import ./access
import ./calendar
import ./course { Course, Fault, most_points, near_enough_cm }
import ./drawing
import ./measurement { Measurement }
import ./obstacle { clearance }
import ./refusals
import ./state { database, Entry, EntryKey, State }

pub fn add_routes(edit router: http.Router<Text>) {
  router.write("PUT /towns/:town_id/course", submit)
  router.read("GET /towns/:town_id/courses", list)
  router.read("GET /towns/:town_id/courses/:night/map.svg", draw)
}

data EntryReply { night: Date, due_at: Moment, course: Course, measurement: Measurement? }
EntryReply is Json { writes_null = true }

fn refusal(fault: Fault) -> error.Error {
  (field, code, reason): (Text, Sentence, Sentence) = match fault {
    :too_many_barriers => ("barriers", "too_many_barriers", "the town doesn't allow so many")
    :barrier_too_long(i, limit) =>
      ("barriers[{i}]", "barrier_too_long", "the town allows barriers of up to {limit} cm")
    :wrong_start => ("route", "wrong_start", "it has to begin at the start")
    :wrong_finish => ("route", "wrong_finish", "it has to end at the finish")
    :far_from_landmark(i) => (
      "route",
      "missed_landmark",
      "it has to come within {near_enough_cm} cm of the town's landmarks[{i}]",
    )
    :no_room_for_landmark(i) => (
      "route",
      "missed_landmark",
      "adding the town's landmarks[{i}], and any others that it doesn't list, would make more than {most_points} points",
    )
    :blocked_after(i) => (
      "route[{i}]",
      "blocked",
      "the way to the next point is within {clearance} cm of a curb or a barrier",
    )
    :blocked_by_bending(i, landmark) => (
      "route[{i}]",
      "blocked",
      "bending to the town's landmarks[{landmark}] blocks the way to the next point, so list that landmark, with points that lead the route to and from it",
    )
  }

  refusals.of_field(field, code, reason)
}

// Enters a course for tonight, in place of any that was entered earlier today. The reply says
// nothing about its length.
fn submit(player: SignedIn<Text>, request: Request, town_id: Str, sent: Course) -> Response {
  // A town never changes, so this needn't hold up other writers.
  week = error.found(database.state().weeks.get(town_id))
  course = sent.admit(week.town) catch fault { fail refusal(fault) }

  // Sending a course twice does no harm, and a key that was kept for each try could fill memory.
  database.write(request, rules.caller(player).ignore_idempotency_key(), (state, tx) => {
    if not state.is_open(town_id, tx.now) {
      fail error.conflict("this town's week is over", code: "closed")
    }

    night = calendar.tonight(tx.now)
    due_at = calendar.midnight(night)
    key: EntryKey = (tx.user_id, town_id, night)

    // This only happens if the clock has been set back past a midnight.
    if state.is_sealed(key) {
      fail error.conflict("you've had tonight's measurement", code: "sealed")
    }

    state.entries.put(key, Private(tx.user_id, Entry { course, submitted_at: tx.now }))
    state.unsealed.put(key, due_at)
    http.json_of(200, EntryReply { night, due_at, course, measurement: none })
  })
}

// Returns none if the player entered nothing that night.
fn own_entry(state: State, player: SignedIn<Text>, town_id: Str, night: Date) -> EntryReply? {
  viewer = access.viewer_for(player)
  key: EntryKey = (player.id, town_id, night)
  entry = viewer.open(try state.entries.get(key)) else panic("a row belongs to its key's player")
  measurement = state.measurements.get(key).map(stored => {
    viewer.open(stored) else panic("a row belongs to its key's player")
  })

  EntryReply { night, due_at: calendar.midnight(night), course: entry.course, measurement }
}

data EntriesReply is Json { items: List<EntryReply> }

fn own_keys(state: State, player: SignedIn<Text>, town_id: Str) -> List<EntryKey> {
  state.entries.keys_in(:under((player.id, town_id)))
}

// There's at most one for each night of the week, so this has no pages.
fn own_entries(state: State, player: SignedIn<Text>, town_id: Str) -> EntriesReply {
  if not state.weeks.has(town_id) { fail error.not_found() }
  keys = own_keys(state, player, town_id)
  EntriesReply {
    items: keys.map(((_, _, night)) => {
      own_entry(state, player, town_id, night) else panic("its key was just listed")
    }),
  }
}

fn list(player: SignedIn<Text>, request: Request, town_id: Str) -> EntriesReply {
  database.read(request, state => own_entries(state, player, town_id))
}

fn own_map(state: State, player: SignedIn<Text>, town_id: Str, night: Date) -> Text {
  week = error.found(state.weeks.get(town_id))
  entry = error.found(own_entry(state, player, town_id, night))
  drawing.of_course(week.town, entry.course, entry.measurement)
}

fn draw(player: SignedIn<Text>, request: Request, town_id: Str, night: Date) -> Response {
  svg = database.read(request, state => own_map(state, player, town_id, night))
  http.bytes(200, "image/svg+xml", svg.into_bytes())
}
