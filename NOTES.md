# Notes

## Open questions
1. Should someone who stands in the only doorway keep the map unfinished? Today they're an obstacle
   like any other, so the map is called finished without the room behind them, even if they've since
   left unseen. The alternative is to go back and look again at whatever has closed a way, which needs
   a rule for how long to wait before taking it for a pallet.
2. How narrow a doorway must the robot go through? A 0.6 m body always got through 1.1 m, but through
   0.9 m on only half the runs, and the map was then called finished without the room. Cells of 5 cm
   would about halve the room that's wasted, for four times the memory and slower updates.
3. Does "one wall still shows as one wall" have to hold for rows of 46 m with no cross aisle? It
   doesn't on every night (README.md, Long rows). Making sure would take correcting the whole path when
   a lap closes, which a particle filter doesn't do.
4. Can the firmware tell when the robot is lifted or pushed? Some moves leave the scan as it was, so
   they spoil the map unnoticed (README.md, Shoves), and a lost robot isn't looked for beyond 1.2 m. A
   signal from the firmware would settle the first, and a search of the whole map the second, at the
   risk of choosing the wrong aisle.
5. Should an edge that can never be settled, such as glass, be given up on? Today it keeps the map
   unfinished, and the firmware decides when to stop.

## Rules that must always hold
1. The robot is only sent to places that it can reach through known open floor, wide enough for its
   body.
2. The robot is never sent through something that its latest scan saw.
3. The map is called finished only when no unexplored edge that the robot can reach remains.
4. After a lap around the shelves, one wall still shows as one wall, whatever goods are on them.
   README.md gives the limits for long rows, both plain and with goods.
5. A worker who walks past doesn't stay on the map, and a wall doesn't fade from it.
6. A scan that's refused changes neither the map nor the robot's position.
7. A robot that's lost is sent nowhere, and its scans don't change the map.

## Other rules
- The body is a circle, with the sensor at its center. A scan is taken as made at one instant, with
  noise of up to about 2 cm.
- An edge is a place where only unknown floor stops the robot's next step. Unknown floor behind a gap
  that's too narrow for it isn't one.
- A gap has to be wider than the body by 10 to 30 cm on the map, since cells are counted whole.
- A new cell is open after 2 scans see through it, and blocked after 3 hit it. It never goes back to
  unknown.
- Well-known floor is blocked after 7 scans in a row hit it. An obstacle that has gone fades within 20
  scans that see right through where it was, and at least 15 cm beyond.
- A range of `max_range` or more clears the floor that far. NaN, zero or less is ignored.
- Routes keep about half a meter between the body and obstacles where there's room.
- Near edges rank above far ones, and wide ones above narrow ones, with distance counting for more. An
  edge's worth halves for every 10 scans that the robot has taken in its square meter.
- When a scan suddenly contradicts the map on more than one side, the library looks for a pose where
  it fits, within 1.2 m and 0.9 radians. It doesn't search the rest of the map.
- If there's none, the robot is lost, unless things that only arrived or only left could explain the
  scan. It's also lost when over 60% of the flat surface in a scan, and more than about 2.5 m of it,
  contradicts the map.
- A beam that meets nothing contradicts any wall that the map has in its way.
- It stays lost until a scan fits about as well as the last one that was drawn, and bears out at least
  two thirds as much of the map, and a meter of it. So put it back facing the way that it now believes
  it does, with the sensor uncovered and nothing large changed nearby.
- The wheels' steady error is learned over about the last 40 m for which scans showed the distance. A
  step that's off by over a quarter is left out.
- A route can lead to an edge that's beyond 200 m, where scans are refused.
- The map and the position are those of the likeliest particle, so both can shift when a lap closes.
- In the demo's printout, a face is drawn twice if its blocked cells have a gap of over 15 cm between
  them, or are over 35 cm thick. One line that's over 30 cm from the truth is out of place.
