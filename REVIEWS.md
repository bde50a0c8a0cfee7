# Reviews

## 2027-01-08, after "Count a landmark that the route goes past"

**No bug was found.** Streets below are given as west, south, east, north.

### What was tried
All of it went through the built server, with that process's clock moved on to reach midnight.
- 12,000 random courses, many laid out in steps of 30 cm to force ties and gaps of exactly 60 cm,
  against a model written for this review. Added landmarks, totals, clearance and each opening's
  saving agreed, as did about 900 refusals. In 6,000 of them, closing a large sample of gates showed
  no missing opening. Advice was followed for a second night in 4,900, and came true each time.
- Seven courses in towns of 60 streets, with up to 841 openings. The slowest took 19 s and 350 MB,
  and was measured although the server was killed partway through.
- Routes of 200 and 201 points, bad numbers, dates and pages, and names with markup, control
  characters and emoji. The maps stayed valid XML.
- A stranger, repeats, twenty entries at once, a midnight while running, a whole week with restarts,
  leaving and joining again under the same name, and a log cut short (the server refuses to start).
- When the leader leaves, the standings begin at rank 2 for about 10 ms, and then correct themselves.

### For the owner to decide
README.md or NOTES.md names each of these gaps, but each can hurt a player.

1. **A clear route that goes past a landmark can be refused as `blocked`,** though the ticket says to
   accept it. This is the first open question in NOTES.md, and it needs no barrier.
   - The streets are (0, 0, 11000, 1000), (9000, 0, 11000, 2000) and (9000, 1000, 20000, 2000). The
     route (500, 500), (19500, 1500) is accepted if there's no landmark. With one at (15000, 1200),
     63 cm from the route and 2 m from any curb, it gets 422 `blocked` at `route[0]`. The message says
     that the way is within 30 cm of a curb or a barrier, which isn't so of what was sent, and doesn't
     mention the landmark. With (10000, 1000) added, which is on the same line, it's accepted.
   - It also happens to a route that runs exactly through the landmark. In the plaza
     (0, 0, 10000, 10000), send (1000, 1000), (9000, 1000), (9000, 1080), (1000, 1080), with a barrier
     from (4000, 1040) to (6000, 1040) between the way out and the way back. A landmark at
     (5000, 1080) is put on the way out, across the barrier, and the course is refused.
2. **The square margin can qualify a course that's short by a real measurer's round one.**
   - With streets (0, 0, 10000, 1000) and (9000, 0, 10000, 10000), the course from (500, 970) to
     (9030, 9500) measures 17,060 cm, and meets that target. Kept 30 cm from the corner, it's 17,047.
   - A slanted gap can be shut though it's well over 60 cm, which makes far more difference. In a
     street from y = 0 to 1000, barriers from (5000, 0) to (5000, 470) and from (5059, 529) to
     (5059, 1000) leave 83 cm between their ends. Runners went round the block instead: 15,182 cm,
     between points that are 9,000 cm apart, with no opening reported.
3. **One person with many accounts can hold up everyone's measurement,** besides getting more than
   one a night. Twelve accounts each entered a route along all 30 rows of a town of 60 very wide
   streets. Another player's two-point course, in another town, then waited 42 s for its measurement.
   By default, one address may make 600 accounts an hour.
