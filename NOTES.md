# Notes

## Open questions
1. A doorway of about 1.1 m, in a wall at 45 degrees to the map's cells, has almost no room to spare for
   noise. The robot goes through it, and rarely it can still close on the map (README.md has the rates).
   Should it stay out of those up to 1.15 m, to make rule 15 certain?

## Rules that must always hold
1. The robot is only sent to places that it can reach through known open floor, wide enough for its
   body.
2. The robot is never sent through something that its latest scan saw.
3. The map is called finished only when no unexplored edge that the robot can reach remains, and the
   way to each cut-off patch has had its second look.
4. After a lap around the shelves, one wall still shows as one wall, for rows of up to 30 m, whatever
   goods are on them. For longer rows, README.md's measured rate is the limit. That's also so when the
   map takes two nights, or the robot is placed partway, on at least 31 runs in 32.
5. A worker who walks past doesn't stay on the map, and a wall doesn't fade from it.
6. A scan that's refused changes neither the map nor the robot's position.
7. A robot that's lost is sent nowhere, and its scans don't change the map.
8. A way that stays closed never keeps the robot from finishing.
9. A saved map comes back exactly as it was, or is refused. No bytes make loading crash or hang.
10. After a load or a placing, the robot is sent nowhere and the map doesn't change, until a scan has
    borne out where it is.
11. Walls don't creep from night to night. At most 1 run in 16 of ten restocked nights ends spoiled.
12. A route to a position begins in the robot's cell, has no jumps, and ends near enough: in the cell
    that holds the position, or one whose center is within the slack of it.
13. Asking for a route changes nothing.
14. A robot whose sensor has gone blind is sent nowhere.
15. If nothing has moved, a robot that's sent through a doorway gets back through it.

## Other rules
- The body is a circle, with the sensor at its center. A scan is taken as made at one instant, with
  noise of up to about 2 cm.
- An edge is a place where only unknown floor stops the robot's next step. Unknown floor behind a gap
  that's too narrow for it isn't one.
- A gap has to be wider than the body by 10 to 30 cm on the map, since cells are counted whole.
- A tight gap (README.md, Doorways) is barred for 25 cm to each side, whatever makes it: a door's frame, a
  narrow aisle, a pallet or a worker. What's behind it is out of reach, for exploring and for routes.
- The way home ends as near as it can to where the first night began, within 2 m. A robot that has strayed
  into a tight gap can only leave toward home. If there's no way home, it can leave either way.
- An open cell is cut off if it's further than the body's radius plus half a meter from every cell that
  the robot can reach, between centers. Those that touch, by a side or a corner, make a patch. A patch
  of under half a square meter doesn't count.
- A second look only begins once no reachable edge remains, and lasts long enough for something that
  has gone to fade. Scans that are refused, or taken while the robot is lost, aren't part of it.
- A look is one route, to the nearest way that needs one. It begins once the robot has stayed within
  half a meter of one place for 16 scans, and lasts for 30 more, or in proportion longer if scans
  measure less than a full circle. If the robot leaves that place, it starts again.
- A robot that was already parked by a way can wait up to 128 scans for its look to begin.
- The robot isn't sent back to a way that has had its look that night, even if that showed more floor
  beyond it. Placing keeps the looks that have ended, and one that's under way starts again.
- A load begins a new night, with no looks and no visits. Where the robot has driven is kept from every
  night, so a door that it once drove through gets a look whenever it's shut.
- A new cell is open after 2 scans see through it, and blocked after 3 hit it. It only goes back to
  unknown by the next rule.
- After a load or a placing, a face that's well seen from within 4 m replaces what's left of older ones
  up to 30 cm in front of it, which become open, or behind it, which become unknown if no open
  floor touches them.
- Well-known floor is blocked after 7 scans in a row hit it. An obstacle that has gone fades within 20
  scans that see right through where it was, and at least 15 cm beyond.
- A range of `max_range` or more clears the floor that far. NaN, zero or less is ignored.
- A blind scan's few readings may all be dust. Routes avoid them, but they aren't drawn, don't move, lose
  or find the robot, and add nothing to a look. A placing doesn't break a row of blind scans.
- Routes keep about half a meter between the body and obstacles where there's room, or 0.7 m
  on the way to a second look.
- Near edges rank above far ones, and wide ones above narrow ones, with distance counting for more. An
  edge's worth halves for every 10 scans that the robot has taken in its square meter that night.
- When a scan suddenly contradicts the map on more than one side, the library looks for a pose where
  it fits, within 1.2 m and 0.9 radians. It doesn't search the rest of the map.
- If there's none, the robot is lost, unless things that only arrived or only left could explain the
  scan. It's also lost when over 60% of the flat surface in a scan, and more than about 2.5 m of it,
  contradicts the map, or when over 3 m of new surface, on more than one side, suddenly leaves nothing
  in view beyond 4 m.
- A beam that meets nothing contradicts any wall that the map has in its way.
- It stays lost until a scan fits about as well as the last one that was drawn, and bears out at least
  two thirds as much of the map, and a meter of it. So put it back facing the way that it now believes
  it does, with the sensor uncovered and nothing large changed nearby.
- A placed robot finds its pose from 0.3 m and 0.3 radians out, though the goods have been restocked,
  one pallet has gone and another has come. A blank scan doesn't find it, nor does one of unmapped floor.
- A scan bears a place out if, from a pose within 0.6 m and 0.6 radians of it, at least 3 m and at least
  half of the surface that it sees is within 20 cm of the map's. No more than 2 m may have come, and no
  more than 2 m gone. That scan isn't drawn.
- From the scan that finds its pose on, a robot that's carried off is lost as at any other time. On a
  new map, that takes three scans, since no wall is known before then.
- Placing keeps only the map that the firmware sees.
- A saved map that reaches beyond 400 m is refused as damaged. Bad settings are reported before bad bytes.
- Among goods that show how far the robot has moved, its position stays within 0.5 m whatever its wheels
  say, or it's lost. One or two things that move don't count as such goods.
- The wheels' steady error is learned over about the last 40 m for which scans showed the distance. A
  step that's off by over a quarter is left out.
- A route can lead beyond 200 m, where scans are refused.
- A lost robot is never told that it has arrived.
- A way home that's closed on the map gives no route. Asking for one doesn't send the robot to look.
- A center that's exactly the slack away is near enough. A nanometer is allowed for rounding.
- When a route is asked for, a number that isn't finite is reported first, then a position that's too
  far, and then a slack that's out of range. Those are refused even while the robot is lost.
- The map and the position are those of one of the likeliest particles, so both can shift when a lap
  closes. One that's near the last is preferred.
- In the demo's printout, a face is drawn twice if its blocked cells have a gap of over 15 cm between
  them, or are over 35 cm thick. One line that's over 30 cm from the truth is out of place.
- With `--go-home`, the demo lists what was cut off when the map was finished. The rest of its printout
  includes the drive home. It saves the map whether or not the robot got there.
