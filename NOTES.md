# Notes

## Open questions
SPEC.md is a short brief. These are the choices that its owner is likeliest to want otherwise.

- **Does the route bind the runners?** No. It fixes the order of the landmarks, and the runners may
  use any street that no barrier closes. So a course with shortcuts can still qualify, at the length
  that's really run.
- **How do closeness and simplicity weigh up?** Closeness decides, to the centimeter. Then come fewer
  barriers, fewer turns, and the earlier entry.
- **How close may a runner come to a curb or a barrier?** 30 cm, as road races are measured. With no
  margin, a line could slip between a barrier and the wall that it touches. But the margin's corners
  are square, and a real one's are round. That adds up to 13 cm at a right-angle turn, so a course
  that just qualifies here could be short by a real measurer's rule.
- **Which is "every shortcut"?** Every one that the runners take. Other ways that would beat the
  route aren't listed, so closing one may reveal the next on another night.
- **How long may a barrier be?** Any length. It may run through blocks and close several streets,
  and still counts as one, for the limit and for simplicity.
- **Is a player a person or an account?** An account, and anyone may join. So one person can get
  more measurements, and with thousands of accounts could delay everyone's by hours.
- **May the measurer leave?** Yes, like any player, and anyone may then take their name, though not
  their role. Nobody can post a town until the server is started with a new `MEASURER_NAME`.
- **When is night, and when is the week?** Courses are measured at midnight UTC, and a town is open
  for the seven midnights after it's posted.
- **What shape is a street?** Streets and plazas are rectangles that run north-south and east-west.
  Barriers, routes and runners go at any angle.

## What must always hold
1. A course that's shorter than the target never qualifies, however close it comes.
2. The measured line never crosses a barrier or leaves the street. It's unbroken, and goes from the
   start to the finish by the landmarks in order.
3. The reported sections, in whole centimeters, add up exactly to the reported total.
4. No runner can find a shorter way past the landmarks than the measured line.
5. I get one measurement a night in a town, never two, and a course that was accepted is measured.
6. Nobody else can see or change my course.
7. A town never changes once it's posted.
8. My measurement is of my course in that town, and my standing is my best qualifying course there.
9. The shortcuts that I'm told of are the ones that the runners took, by the streets that they used.

## Other rules
- Several towns may be open at once.
- A town has at most 60 streets and plazas, 12 landmarks and 40 barriers, and a target of at most
  1,000 km. A route has at most 200 points, and a name at most 80 characters.
- A town is refused if its start, its finish or a landmark is off the street or can't be reached.
  Nothing checks that its target can be met.
- A landmark is a point, which runners pass through exactly. A route has to have it as one of its
  own points, and the first time counts.
- The 30 cm is measured north, south, east and west, so it's up to 42 cm on a diagonal. Runners fit
  through a gap of 60 cm.
- A route has to keep that same distance from curbs and from its own barriers. One that doesn't is
  refused at once, and costs no measurement.
- A barrier is a straight line.
- Runners may turn round anywhere, and cross their own line.
- Only the day's last course is measured. A night with no new course has no measurement, and it
  can't be saved for later.
- Entering a course ignores any `idempotency-key` header, so a retry is entered again, for whichever
  night it arrives in.
- A course that's due while the server is down is measured when it comes back, even after the week.
  So the standings may still move just after a town closes.
- Each section's length is rounded down to a nanometer, and the running total down to a centimeter.
  So a line that meets the target by only a few nanometers may be called short.
- A shortcut is a part of the runners' line, between two landmarks or ends, that beats the taut
  route by over 0.01 mm. Its saving is rounded to the nearest centimeter, so it may be 0.
- Two detours are two shortcuts if the runners go past a corner of the route in between: on their
  own street, with nothing in the way, and near enough that going by it would cost less than either
  saves. Each is then measured by itself, from the route and back to it, so their savings may add
  up to less than the whole difference.
- A shortcut names the fewest streets that it can be run on, in order. Where two would carry it
  equally far, it names the first that the town lists.
- A turn is any change in the measured line's direction, however slight.
- A later course never replaces a player's better one. Courses that tie in everything, even the
  millisecond of entry, share a rank.
- Standings show a player's name, night, length and numbers of barriers and turns. Their courses
  stay private after the week, even from the measurer.
- A player who deletes their account loses their courses and their places in the standings.
