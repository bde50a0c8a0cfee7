# Notes

## Open questions
None.

## What must always hold
1. A course that's shorter than the target never qualifies, however close it comes.
2. The measured line never crosses a barrier or leaves the street. It's unbroken, and goes from the
   start to the finish by the landmarks in order.
3. The reported sections, in whole centimeters, add up exactly to the reported total.
4. No runner can find a shorter way past the landmarks than the measured line.
5. I get one measurement a night in a town, never two, and a course that was accepted is measured.
6. Nobody else can see or change my course, or see its advice.
7. A town never changes once it's posted, and is played to its end by the limits that it was posted
   with.
8. My measurement is of my course in that town, and my standing is my best qualifying course there.
9. The shortcuts that I'm told of are the ones that the runners took, by the streets that they used.
10. No course is measured or ranked with a barrier that's longer than its town allows, by however
    little.
11. Once there's a measurer, no requests, even at the same moment, leave the game without one.
12. If my advice fits, and I enter the same course with a barrier added on each opening, it's
    accepted while the town is open, measures exactly `closed_cm`, and has no openings.
13. I'm told of every opening that matters, and of none that doesn't. Where tiny differences add up,
    missing no opening comes first.
14. Advice never qualifies or ranks a course, and never costs me my measurement.
15. A course that's in order and lists every landmark is entered unchanged.
16. None of my points is moved, dropped or reordered, and only landmarks are added.
17. A route that stays more than 100 cm from a landmark is never accepted.
18. Neither the order of my barriers nor that of their ends changes my measurement or my rank.
19. The reason that I'm given for a refusal is true of the course as I sent it.
20. Towns with courses waiting take turns, however many accounts have entered each.

## Other rules
- Courses are measured at midnight UTC, and a town is open for the seven midnights after it's posted.
- Several towns may be open at once.
- Streets and plazas are rectangles that run north-south and east-west. Barriers, routes and runners
  go at any angle.
- A town has at most 60 streets and plazas, 12 landmarks and 40 barriers, and a target of at most
  1,000 km. A route has at most 200 points, and a name at most 80 characters.
- A town is refused if its start, its finish or a landmark is off the street or can't be reached.
  Nothing checks that its target can be met.
- A route only fixes the order of the landmarks, and the runners may use any street that no barrier
  closes. So a course with shortcuts can still qualify, at the length that's really run.
- A landmark is a point, which runners pass through exactly. If a route lists it, the first time
  counts, even where an earlier stretch goes past it.
- A stretch joins two consecutive points of the route as it was sent. Its distance from a landmark is
  that of its nearest part, unrounded, whatever is in between.
- A landmark that the route doesn't list is added between the ends of the first stretch that's within
  100 cm. Several on one stretch go by their distance from its first point, nearest first, and then
  in the town's order. Landmarks at the same spot add one point.
- `missed_landmark` names the first landmark that's over 100 cm from the whole route. If there's none,
  but the added points would make more than 200, it names the first that the route doesn't list.
- A course is saved, shown, drawn and measured with its added points. A refusal's `field`, such as
  `route[2]`, counts the points as they were sent.
- Runners keep 30 cm from curbs and barriers. That's measured north, south, east and west, so the
  margin has square corners, and is up to 42 cm on a diagonal. README.md says which gaps that shuts.
- A route, with its added points, has to keep that same distance from curbs and from its own
  barriers, whether or not the one that was sent does. One that doesn't is refused at once, and costs
  no measurement. No later stretch is tried for a landmark.
- If the stretch at fault is clear as it was sent, `blocked` names the landmark that its first blocked
  piece leads to, or the one that it leaves if it ends at the player's own point. Of landmarks at the
  same spot, that's the town's first.
- A barrier is a straight line. Its length is the distance between its ends, unrounded, whether or
  not all of it is on the street. It may be exactly as long as the town's `longest_barrier_cm`.
- That limit is a whole number from 0 to 1,500,000, and is 2,500 if it's left out or null. Any other
  value gets 400. It's shown wherever `max_barriers` is, which includes the town's map.
- A town that was posted before there was such a limit shows null, and accepts any length.
- A course with a longer barrier gets 422 `barrier_too_long`, with the first such barrier and the
  limit. That comes after `too_many_barriers` and before any fault of the route. It costs no
  measurement, and leaves the day's earlier course in place.
- Runners may turn round anywhere, and cross their own line.
- Only the day's last course is measured. A night with no new course has no measurement, and it
  can't be saved for later.
- Entering a course ignores any `idempotency-key` header, so a retry is entered again, for whichever
  night it arrives in.
- A course that's due while the server is down is measured when it comes back, even after the week.
  So the standings may still move just after a town closes.
- A town's turn is one course, however long that takes, and a course that has begun is finished. In a
  town, courses are measured in no particular order.
- Each section's length is rounded down to a nanometer, and the running total down to a centimeter.
  So a line that meets the target by only a few nanometers may be called short.
- `shortcuts` lists just those that the runners take. The advice's `openings` has the rest.
- A shortcut is a part of the runners' line, between two landmarks or ends, that beats the taut
  route by over 0.01 mm. Its saving is rounded to the nearest centimeter, so it may be 0.
- Two detours are two shortcuts if the runners go past a corner of the route in between: on their
  own street, with nothing in the way, and near enough that going by it would cost less than either
  saves. Each is then measured by itself, from the route and back to it, so their savings may add
  up to less than the whole difference.
- A shortcut names the fewest streets that it can be run on, in order. Where two would carry it
  equally far, it names the first that the town lists.
- A gate is a north-south or east-west line in whole centimeters from curb to curb, which touches no
  curb in between. It only counts if the route, as it was saved, keeps 30 cm from it. It may cross
  or touch the player's barriers, and the town's limits don't apply to it.
- With every opening closed, closing all other gates would add at most 0.01 mm to the whole line.
  Leaving any one opening open takes more than that off it. But where differences that are each under
  0.01 mm add up to more, a gate may be listed that saves no more than that by itself.
- Of the lists that would do, the advice has one whose longest gate is as short as it can be, and
  always the same one. It prefers gates near the route, but needn't have the fewest.
- A gate is only put at a street's very mouth if none inside would do that's within that length.
- An opening's `from` is its south or west end, and its `streets` are named as a shortcut's are. Its
  `saves_cm` is over the whole course with the others closed, to the nearest centimeter.
- Openings come by the largest `saves_cm`, and then by the lowest `from` and `to`, x before y.
- Advice with no openings fits. Its `closed_cm` and `shortcuts_left` are the measurement's own.
- A measurement that was saved before there was advice shows `advice` null. A course that was still
  waiting gets advice.
- Advice that fails shows null, like an old measurement's, and isn't tried again.
- A map draws barriers over everything else. One that's too short to see is a small red square,
  which may cover more than the barrier does. The map ends a little past the streets, whatever
  barriers lie beyond.
- A turn is any change in the measured line's direction, however slight.
- A saved measurement is never worked out again. So where lines tie, one from an earlier version may
  have another line, and other turns, than the same course gets today.
- Closeness decides the ranking, to the centimeter. Then come fewer barriers, fewer turns, and the
  earlier entry.
- A later course never replaces a player's better one. Courses that tie in everything, even the
  millisecond of entry, share a rank.
- Standings show a player's name, night, length and numbers of barriers and turns. Their courses
  stay private after the week, even from the measurer.
- Anyone may join, and a player is an account.
- A player who deletes their account loses their courses and their places in the standings.
- A measurer may leave in the same way while another remains. The last one gets 409 `last_measurer`,
  and keeps their account, sessions, courses and standings. A request that wouldn't have deleted the
  account anyway, such as one with a wrong password, gets its usual refusal.
