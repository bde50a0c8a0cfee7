# Reviews

## 2027-01-08, after "Count a landmark that the route goes past"

**No bug was found.** Streets below are given as west, south, east, north.

### What was tried
All of it went through the built server, with that process's clock moved on to reach midnight.
- 12,000 random courses, many laid out in steps of 30 cm to force ties and gaps of exactly 60 cm,
  against a model written for this review. Added landmarks, totals, clearance and each opening's
  saving agreed, as did about 900 refusals. In 6,000 of them, closing a large sample of gates showed
  no missing opening. Advice was followed for a second night in 4,900, and came true each time.
- Seven courses in towns of 60 streets, with up to 841 openings. The slowest took 19 s and 350 MB,
  and was measured although the server was killed partway through.
- Routes of 200 and 201 points, bad numbers, dates and pages, and names with markup, control
  characters and emoji. The maps stayed valid XML.
- A stranger, repeats, twenty entries at once, a midnight while running, a whole week with restarts,
  leaving and joining again under the same name, and a log cut short (the server refuses to start).
- When the leader leaves, the standings begin at rank 2 for about 10 ms, and then correct themselves.

### For the owner to decide
README.md or NOTES.md names each of these gaps, but each can hurt a player.

1. **A clear route that goes past a landmark can be refused as `blocked`,** though the ticket says to
   accept it. This is the first open question in NOTES.md, and it needs no barrier.
   - The streets are (0, 0, 11000, 1000), (9000, 0, 11000, 2000) and (9000, 1000, 20000, 2000). The
     route (500, 500), (19500, 1500) is accepted if there's no landmark. With one at (15000, 1200),
     63 cm from the route and 2 m from any curb, it gets 422 `blocked` at `route[0]`. The message says
     that the way is within 30 cm of a curb or a barrier, which isn't so of what was sent, and doesn't
     mention the landmark. With (10000, 1000) added, which is on the same line, it's accepted.
   - It also happens to a route that runs exactly through the landmark. In the plaza
     (0, 0, 10000, 10000), send (1000, 1000), (9000, 1000), (9000, 1080), (1000, 1080), with a barrier
     from (4000, 1040) to (6000, 1040) between the way out and the way back. A landmark at
     (5000, 1080) is put on the way out, across the barrier, and the course is refused.
2. **The square margin can qualify a course that's short by a real measurer's round one.**
   - With streets (0, 0, 10000, 1000) and (9000, 0, 10000, 10000), the course from (500, 970) to
     (9030, 9500) measures 17,060 cm, and meets that target. Kept 30 cm from the corner, it's 17,047.
   - A slanted gap can be shut though it's well over 60 cm, which makes far more difference. In a
     street from y = 0 to 1000, barriers from (5000, 0) to (5000, 470) and from (5059, 529) to
     (5059, 1000) leave 83 cm between their ends. Runners went round the block instead: 15,182 cm,
     between points that are 9,000 cm apart, with no opening reported.
3. **One person with many accounts can hold up everyone's measurement,** besides getting more than
   one a night. Twelve accounts each entered a route along all 30 rows of a town of 60 very wide
   streets. Another player's two-point course, in another town, then waited 42 s for its measurement.
   By default, one address may make 600 accounts an hour.

## 2027-01-08, a second look, where the review above didn't go

**Two small bugs were found.** Neither changes a measured length.

### Bugs
1. **The order in which a player lists their barriers can decide who wins.**
   - Input: the town has one street, (0, 0, 10000, 10000), a start at (1000, 1000), a finish at
     (2700, 2700), no landmarks, a target of 2,600 cm and `max_barriers` 6. Barrier A is from
     (1470, 1030) to (2670, 2630), and B is from (1530, 2170) to (2070, 1830). Ann enters the route
     (1000, 1000), (1500, 2200), (2700, 2700) with the barriers A, B. Later that day, Bo enters the
     same route with B, A.
   - Right answer: it's the same course, so both have the same `turns`, and Ann ranks first as the
     earlier entry. NOTES.md ranks by closeness, barriers, turns and time, and by nothing else.
   - What it did: both measure 2,600 cm, but Bo has 1 turn and rank 1, and Ann has 2 turns and rank 2.
     His runners follow the route. Hers go round the other side, by (1500, 1000) and (2700, 2600),
     which is exactly as long. If they swap their lists, the result swaps too.
   - It takes two shortest lines of just the same length, so it's rare. This input was built for it,
     and reversing the barriers of 300 courses in a regular grid changed nothing. But in 3 of 2,470
     random courses, a mirror image with its streets listed backward had a different `turns`.
2. **A barrier that's a point can't be seen on the course's map.** In a town whose
   `longest_barrier_cm` is 0, that's every barrier.
   - Input: TICKET.md's U and its route, with `max_barriers` 40 and `longest_barrier_cm` 0. Close
     Cross 1 with 19 barriers, each with `from` and `to` both (10500, y), for y = 10050, 10100 and so
     on to 10950. After midnight, get `/towns/ID/courses/NIGHT/map.svg`.
   - Right answer: red marks across Cross 1. README.md says that the map draws barriers red, and
     these are accepted and do stop the runners, who take Cross 2 for 58,131 cm.
   - What it did: Cross 1 looks wide open. The SVG has 19 red lines of no length, and librsvg draws
     the very same pixels with them as without. One ordinary barrier in their place shows. There was
     no browser here to try.

### What was tried
All of it went through the built server, with that process's clock moved on to pass midnight.
- Shortcuts and the taut route, in 2,470 random courses. `route_cm` agreed with a new model in all
  2,291 that the model could solve. The 950 shortcuts were clear, named only streets that the runners
  touched, and never saved more than the whole difference. A mirror image of each course, at the
  map's far corner, had the same total, `route_cm`, `closed_cm` and savings.
- 144 random towns of 60 streets with the longest names, and courses with 40 barriers and up to 200
  points. Every one got its measurement and its advice. The slowest took 17 s.
- Maps as pictures. Pages of towns and standings, with another list's `from`, and with a page's last
  player leaving. Repeated, unknown and missing fields, a town posted twice with one key, and players'
  names that differ only in case or in how an accent is written.
- On one core, during slow measurements: logging in, entering, leaving, three clean stops, a second
  midnight, and a second server on the same data (it refuses to start). Nothing was lost or slow.
- Handing over the measurer's role. Neither a player whose name is put in `MEASURER_NAME`, nor one
  who takes a past measurer's name, gets the role.

### For the owner to decide
The three gaps above still stand. Bug 1 raises one more question, which NOTES.md doesn't answer:
where several lines are equally short, whose turns count toward the ranking?
