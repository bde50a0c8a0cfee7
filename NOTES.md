# Notes

## Open questions
SPEC.md is a short brief. These are the choices that its owner is likeliest to want otherwise.

- **Does the route bind the runners?** No. It fixes the order of the landmarks, and the runners may
  use any street that no barrier closes. So a course with shortcuts can still qualify, at the length
  that's really run.
- **How do closeness and simplicity weigh up?** Closeness decides, to the centimeter. Then come fewer
  barriers, fewer turns, and the earlier entry.
- **How close may a runner come to a curb or a barrier?** 30 cm, as road races are measured. With no
  margin, a line could slip between a barrier and the wall that it touches.
- **When is night, and when is the week?** Courses are measured at midnight UTC, and a town is open
  for the seven midnights after it's posted.
- **What shape is a street?** Streets and plazas are rectangles that run north-south and east-west.
  Barriers, routes and runners go at any angle.

## What must always hold
1. A course that's shorter than the target never qualifies, however close it comes.
2. The measured line never crosses a barrier or leaves the street.
3. The reported sections, in whole centimeters, add up exactly to the reported total.
4. No runner can find a shorter way past the landmarks than the measured line.
5. I get one measurement a night in a town, never two, and a course that was accepted is measured.
6. Nobody else can see or change my course.
7. A town never changes once it's posted.
