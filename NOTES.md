# Notes

## Rules that must always hold
1. The robot is only sent to places that it can reach through known open floor, wide enough for its
   body, and never through something that its latest scan saw.
2. A route to a position begins in the robot's cell, has no jumps, and ends near enough: in the cell
   that holds the position, or one whose center is within the slack of it.
3. The robot goes through doorways of 1.1 m, with a body 0.6 m wide. If nothing has moved, a robot that's
   sent through a doorway gets back through it. For slightly narrower ones, README.md's measured rate is
   the limit.
4. The map is called finished only when no unexplored edge that the robot can reach remains, and the
   way to each cut-off patch has had its second look. A way that stays closed never keeps the robot from
   finishing.
5. After a lap around the shelves, one wall still shows as one wall, for rows of up to 30 m, whatever
   goods are on them. For longer rows, README.md's measured rate is the limit. That's also so when the
   map takes two nights, or the robot is placed partway, on at least 31 runs in 32.
6. Walls don't creep from night to night. At most 1 run in 16 of ten restocked nights ends spoiled.
7. A worker who walks past doesn't stay on the map, and a wall doesn't fade from it.
8. A robot that's lost is sent nowhere, and its scans don't change the map. That includes one whose
   sensor has gone blind, and one after a load or a placing, until a scan has borne out where it is.
9. A scan that's refused changes nothing, and nor does asking for a route.
10. A saved map comes back exactly as it was, or is refused. No bytes make loading crash or hang.

## Other rules
### Scans and the map
- The body is a circle, with the sensor at its center. A scan is taken as made at one instant, with
  noise of up to about 2 cm.
- A range of `max_range` or more clears the floor that far. NaN, zero or less is ignored.
- A blind scan's few readings may all be dust. Routes avoid them, but they aren't drawn, don't move, lose
  or find the robot, and add nothing to a look. A placing doesn't break a row of blind scans.
- A new cell is open after 2 scans see through it, and blocked after 3 hit it. It only goes back to
  unknown by the next rule.
- After a load or a placing, a face that's well seen from within 4 m replaces what's left of older ones
  up to 30 cm in front of it, which become open, or behind it, which become unknown if no open
  floor touches them.
- Well-known floor is blocked after 7 scans in a row hit it. An obstacle that has gone fades within 20
  scans that see right through where it was, and at least 15 cm beyond.

### The position
- The map and the position are those of one of the likeliest particles, so both can shift when a lap
  closes. One that's near the last is preferred.
- The wheels' steady error is learned over about the last 40 m for which scans showed the distance. A
  step that's off by over a quarter is left out.
- One or two things that move don't count as goods that show how far the robot has moved.
- When a scan suddenly contradicts the map on more than one side, the library looks for a pose where
  it fits, within 1.2 m and 0.9 radians. It doesn't search the rest of the map.
- If there's none, the robot is lost, unless things that only arrived or only left could explain the
  scan. It's also lost when over 60% of the flat surface in a scan, and more than about 2.5 m of it,
  contradicts the map, or when over 3 m of new surface, on more than one side, suddenly leaves nothing
  in view beyond 4 m.
- A beam that meets nothing contradicts any wall that the map has in its way.
- The robot stays lost until a scan fits about as well as the last one that was drawn, and bears out at
  least two thirds as much of the map, and a meter of it. So put it back facing the way that it now
  believes it does, with the sensor uncovered and nothing large changed nearby.
- On a new map, a robot that's carried off is only lost once it has taken three scans, since no wall is
  known before then.

### Exploring
- An edge is a place where only unknown floor stops the robot's next step. Unknown floor behind a gap
  that's too narrow for it isn't one.
- Near edges rank above far ones, and wide ones above narrow ones, with distance counting for more. An
  edge's worth halves for every 10 scans that the robot has taken in its square meter that night.
- Whether a cell is cut off is measured between centers. Cut-off cells that touch, by a side or a corner,
  make a patch.
- A second look goes to the nearest way that needs one. It begins once the robot has stayed within half a
  meter of one place for 16 scans, or up to 128 if it was already parked there. It lasts for 30 more, or in
  proportion longer if scans measure less than a full circle. If the robot leaves that place, it starts again.
- A look that shows more floor beyond a way doesn't earn that way another.

### Routes
- Routes keep about half a meter between the body and obstacles where there's room, or 0.7 m
  on the way to a second look.
- A tight gap (README.md, Doorways) is barred for 25 cm to each side, whatever makes it: a door's frame, a
  narrow aisle, a pallet or a worker.
- The way home that tight gaps are kept open for ends as near as it can to where the first night began,
  within 2 m. A robot that has strayed into a tight gap can only leave toward home. If there's no way
  home, it can leave either way.
- A center that's exactly the slack away is near enough. A nanometer is allowed for rounding.
- A route can lead beyond 200 m, where scans are refused.
- For a route or a placing, a number that isn't finite is reported first, then a position that's too
  far, and then a slack that's out of range. Those are refused even while the robot is lost.

### Loading and placing
- A scan bears a place out if, from a pose within 0.6 m and 0.6 radians of it, at least 3 m and at least
  half of the surface that it sees is within 20 cm of the map's. No more than 2 m may have come, and no
  more than 2 m gone. That scan isn't drawn.
- Placing keeps only the map that the firmware sees.
- A saved map that reaches beyond 400 m is refused as damaged. Bad settings are reported before bad bytes.

### The demo
- In the printout, a face is drawn twice if its blocked cells have a gap of over 15 cm between them, or
  are over 35 cm thick.
- With `--go-home`, the demo lists what was cut off when the map was finished. The rest of its printout
  includes the drive home. It saves the map whether or not the robot got there.
