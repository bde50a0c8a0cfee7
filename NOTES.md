# Notes

## Open questions
None.

## What must always hold
1. A course that's shorter than the target never qualifies, however close it comes.
2. The measured line never crosses a barrier or leaves the street. It's unbroken, it goes from the
   start to the finish by the landmarks in order, and no runner can find a shorter way that does.
3. The reported sections, in whole centimeters, add up exactly to the reported total.
4. I get one measurement a night in a town, never two, and a course that was accepted is measured.
5. Towns with courses waiting take turns, however many accounts have entered each.
6. Nobody else can see or change my course, or see its advice. That includes the measurer, and it
   lasts after the week.
7. A town never changes once it's posted, and is played to its end by the limits that it was posted
   with. No course is measured or ranked with a barrier that's too long for it, by however little.
8. A route that stays more than 100 cm from a landmark is never accepted.
9. Entering my course only adds the landmarks that it doesn't list. None of my points is moved,
   dropped or reordered.
10. The reason that I'm given for a refusal is true of the course as I sent it.
11. My measurement is of my course in that town, and my standing is my best qualifying course there.
12. Neither the order of my barriers nor that of their ends changes my measurement or my rank.
13. The shortcuts that I'm told of are the ones that the runners took, by the streets that they used.
14. I'm told of every opening that matters, and of none that doesn't. Where tiny differences add up,
    missing no opening comes first.
15. If my advice fits, and I enter the same course with a barrier added on each opening, it's
    accepted while the town is open, measures exactly `closed_cm`, and has no openings.
16. Advice never qualifies or ranks a course, and never costs me my measurement.
17. Once there's a measurer, no requests, even at the same moment, leave the game without one.

## Other rules
These are the ones that neither SPEC.md nor README.md gives.

### Towns
- A town is open for the seven midnights after it's posted, and several may be open at once.
- Streets and plazas are rectangles that run north-south and east-west. Barriers, routes and runners
  go at any angle.
- A town has at most 60 streets and plazas, 12 landmarks and 40 barriers, and a target of at most
  1,000 km. A route has 2 to 200 points, and a name at most 80 characters. A page has 1 to 200 items.
  A request that's outside a limit like these gets 400.
- A town is refused if its start, its finish or a landmark is off the street or can't be reached.
  Nothing checks that its target can be met.

### Entering a course
- A course is refused for the first of these that applies: too many barriers, one that's too long,
  the start, the finish, a landmark that's too far, no room for one, and a blocked stretch. The
  refusal names the first barrier, landmark or stretch at fault. With no room, that's the first
  landmark that the route doesn't list.
- A refusal costs no measurement, and leaves the day's earlier course in place.
- No distance is rounded before it's compared with a limit. A barrier's whole length counts, even off
  the street. A stretch's distance from a landmark is that of its nearest part, whatever is in between.
- A stretch joins two consecutive points of the route as it was sent. Several landmarks that are added
  to one go by their distance from its first point, nearest first, and then in the town's order.
  Landmarks at the same spot add one point, and count as the town's first of them.
- It's the route with its added points that has to keep clear of curbs and barriers, and that's
  saved, drawn and measured. If a landmark's stretch is blocked, no later one is tried.
- A refusal that blames bending names the landmark that the stretch's first blocked piece leads to,
  or the one that it leaves if it ends at the player's own point.
- Entering a course ignores any `idempotency-key` header, so a retry is entered again, for whichever
  night it arrives in.

### Measuring
- A night with no new course has no measurement, and it can't be saved for later.
- A course that's due while the server is down is measured when it comes back, even after the week.
  So the standings may still move just after a town closes.
- A town's turn is one course, however long that takes, and a course that has begun is finished. In a
  town, courses are measured in no particular order.
- A route only fixes the order of the landmarks, by the first time that it lists each, even where an
  earlier stretch goes past one. Runners may use any street that no barrier closes, turn round
  anywhere and cross their own line. So a course with shortcuts can still qualify.
- Each section's length is rounded down to a nanometer, and the running total down to a centimeter.
  So a line that meets the target by only a few nanometers may be called short.
- A turn is any change in the measured line's direction, however slight.
- A saved measurement, with its advice or without, is never worked out again. So where lines tie, one
  from an earlier version may have another line, and other turns, than the same course gets today.

### Shortcuts
- A shortcut is a part of the runners' line, between two landmarks or ends, that beats the taut
  route by over 0.01 mm. Its saving is rounded to the nearest centimeter, so it may be 0.
- Two detours are two shortcuts if the runners go past a corner of the route in between: on their
  own street, with nothing in the way, and near enough that going by it would cost less than either
  saves. Each is then measured by itself, from the route and back to it, so their savings may add
  up to less than the whole difference.
- A shortcut or an opening names the fewest streets that it can be run on, in order. Where two would
  carry it equally far, it names the first that the town lists.

### Advice
- A gate's ends are in whole centimeters, and it touches no curb in between. It may cross or touch
  the player's barriers, and the town's limits don't apply to it.
- With every opening closed, closing all other gates would add at most 0.01 mm to the whole line.
  Leaving any one opening open takes more than that off it. But where differences that are each under
  0.01 mm add up to more, a gate may be listed that saves no more than that by itself.
- Of the lists that would do, the advice has one whose longest gate is as short as it can be, and
  always the same one. It prefers gates near the route, and only puts one at a street's very mouth if
  none inside would do that's within that length.
- An opening's `from` is its south or west end, and its saving is over the whole course, to the
  nearest centimeter. Openings that save the same come by the lowest `from` and `to`, x before y.
- Advice with no openings fits. Its `closed_cm` and `shortcuts_left` are the measurement's own.

### Standings, maps and accounts
- Closeness decides the ranking, to the centimeter. Then come fewer barriers, fewer turns, and the
  earlier entry. Courses that tie in everything, even the millisecond of entry, share a rank.
- Standings show a player's name, night, length and numbers of barriers and turns.
- A town's map gives its target and its limits on barriers. Any map ends a little past the streets,
  whatever barriers lie beyond.
- A map draws barriers over everything else. One that's too short to see is a small red square,
  which may cover more than the barrier does.
- A last measurer who tries to leave keeps their account, sessions, courses and standings.
