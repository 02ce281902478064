# Reviews

## 2027-01-07, at faf83f1
I found four bugs. None is in choosing a route.

"Three rows, run N" is `three_rows(N)` and `robot_at_dock(&store, N)` from hosts/c, explored until it's
finished. Positions are the floor's. A false cell is a blocked one that's over 0.3 m from anything real.
The finished maps of runs 0 to 7 have none.

### Bugs, worst first
**1. Wheels that spin in a stocked aisle drag the position along, and the robot can't get home.**
- Input: three rows, runs 0 to 7. `drive_to` (12, 5.15) with a slack of 0.3, and `steer_to` (15, 5.15).
  Give 60 updates whose wheels say 0.05 m forward, while the robot stays where it is. Each has the very
  same scan: `store_range` for 360 beams from -π, with no noise and a `max_range` of 8. Then drive to the
  dock with a slack of 0.3.
- Right answer: the position stays put, or the robot is lost. SPEC.md's wheels slip, and the mapped
  goods show that the robot hasn't moved. README.md only leaves distance to the wheels in a plain or
  restocked aisle. Among random goods, it has a robot that's 1 m out found, and one that's 3 m out lost.
- What it did: on runs 0, 1 and 5, the position went 1.5 to 1.8 m out, and the robot was never lost.
  Runs 0 and 5 then got `no_route`, 4.9 and 21.9 m from the dock, with nothing in the way. Run 1 wasn't
  home after 1,000 scans. Their maps ended with 75 to 462 false cells. With the usual noise and 0.15 m a
  scan, the same three runs went 1.7 to 5.2 m out, and all got `no_route`. At (25, 5.15), with the end
  wall in view, all 8 were fine.

**2. A robot that's carried off just after it has found its pose isn't lost, and spoils the kept map.**
- Input: three rows, runs 0 to 7. Call `begin_next_night`, and `get_bearings`, which finds the robot at
  the dock. At once, or after one more scan, carry it to (15, 5.15). Call `robot_step(&robot, 0.3, 0)` 20
  times, and ask for the dock with a slack of 0.3. Firmware that finds its pose and then idles with the
  sensor off could meet this.
- Right answer: `lost`, with the map unchanged. The middle of an aisle doesn't fit the map's corner, and
  README.md says that a robot that's carried is lost. That is the answer if it takes two more scans first.
- What it did: on all 16 tries it was never lost, and answered `arrived`, 14.3 m from the dock. The map
  gained 116 to 143 false cells. A closed room of 3 by 3 m was drawn on the map too, on 8 runs of 8, if
  the robot was carried there at once.

**3. A wall is drawn twice in a store with 30 m rows.**
- Input: `dist/scrubber --no-cross-aisles 108 39 16`.
- Right answer: nothing drawn twice, by SPEC.md and rule 4 of NOTES.md, which covers rows of up to 30 m.
- What it did: it printed `63 drawn twice`, all down the left wall, with 217 more points up to 0.49 m out
  of place. It called the map finished, and exited with 0. The other 39 of seeds 101 to 140 were fine.

**4. A save that fails in the demo destroys the earlier map.**
- Input: `dist/scrubber --save m 1 16 12`. Then, with a size limit standing in for a full disk, in bash:
  `(trap '' XFSZ; ulimit -f 20; dist/scrubber --load m --save m 1 16 12) | tail -1`.
- Right answer: it exits with 2, and m still loads. README.md says to keep last night's copy until the
  new one is safely written.
- What it did: it said why and exited with 2, but m was cut from 68,356 bytes to 20,480, and is refused as
  damaged. The library isn't at fault.

### Gaps for the owner to decide
I saw each of these. They may be deliberate, but could hurt. README.md and NOTES.md don't name the first
three.
- **A dead sensor still gets routes.** With every range NaN, the robot is never lost, and is guided by
  its wheels alone. Going home in three rows, it drove into a fixture on 3 runs of 4, and was told
  `arrived` 1.4 to 4 m from the dock.
- **One wild reading from the wheels is believed, if it leads off the map.** After a false 30 m forward
  at (15, 5.15), the robot was 29 m out, wasn't lost, and had `no_route` home, on 3 runs of 3.
- **A corner needs more slack than a wall.** README.md's body radius and 0.3 m was enough all along a
  wall, but got `no_route` for a room's corner from 2 headings of 3.
- **Someone who has gone can strand the robot** (open question 2). With a worker drawn in the only
  doorway, who left once out of range, the dock had `no_route` on 4 runs of 4. Following `plan` cleared
  it each time, though the map had been finished. README.md only suggests that for an unfinished map.
- **A door that was shut for the first night hides its room.** On the second, with the door open 7 m from
  the dock, the plan was `finished` after one scan, with the room unmapped, on 4 runs of 4.
- **A display against a wall spoils a kept map.** With one that's 4 m long and 0.4 m deep on the far wall
  of three rows, one drive there left the robot over 0.4 m out, with 7 to 11 points drawn twice, on 4 runs
  of 4.
- **A wrong placing isn't noticed later either.** Placed 3 m out along a restocked aisle, the robot was
  believed, as the owner has settled. But it wasn't lost once the end wall came into view. It got
  `no_route` home, on 4 runs of 4.
- **`arrived` can be behind a shelf.** At (15, 2.3), it has arrived at (15, 4.2) with a slack of 2.
- **A route can lead to where scans are refused.** From x = 199 on open floor, the best ended at 201.2.
- **The largest settings are slow.** With a radius of 2 m on about 500 by 500 m of open floor, a route of
  1 m took 26 s, and a plan 28 s. An update with 1,000 particles and 3,600 beams of 50 m took 109 s.

### What else I tried, and found nothing wrong with
- 1,000 positions and slacks, half of them on cells' centers and borders, against a search of my own.
  Every answer agreed, each route was the cheapest, and only its last cell was near enough.
- 49 more demo nights with `--go-home --save`, each followed by one with `--load`.
- Whole nights and going home, with 90 to 1,440 beams, sensors of 4 and 30 m, and of 180 and 270 degrees,
  steps of 3 and 40 cm, radii of 150 and 500 mm, no noise, and one particle.
- A 3 cm pole, thin partitions over four nights, restocking during a night, parking or turning for 3,000
  scans, turning while lost for 400, and a door that shuts and opens again, with steps of up to 0.7 m.
- 360 loads with a new pallet near the dock. All were found, and within 0.12 m, apart from 4 with a 180
  degree sensor, which were up to 0.26 m out.
- Saved maps cut short at every byte, and 6,000 with changed bytes and a correct checksum.

## 2027-01-07, a second review, at 5b035c1
I found six more bugs, all in the map or the position. The code is the same as above, so I didn't try
that review's bugs again. Its words mean the same here. "Run N" starts with `robot_at_dock(&store, N)`,
and to go home is to `drive_to` the start with a slack of 0.3.

### Bugs, worst first
**1. The robot is sent through a 0.9 m doorway, and then has no route back.**
- Input: `store_empty(16, 8)`, with the fixtures (8, 0, 8.15, 3.55) and (8, 4.45, 8.15, 8), which is
  doorways.c's `two_rooms(0.9)`. On runs 0 to 47, explore until it's finished, and go home.
- Right answer: it gets home. Nothing has moved, and it has just driven through that doorway. README.md
  says that it may not go through one of that width, but not that it can be shut in behind it.
- What it did: it went through on 26 runs, and got `no_route` in the far room on 7 of those: runs 5, 9,
  13, 19, 23, 37 and 39. Its position was right to 5 cm. On four, the plan was `finished` and listed the
  dock's own room as cut off. Turning for 200 scans and then following `plan` freed none of them.
  With doorways of 0.95, 1.0 and 1.1 m, all 48 runs got home.

**2. Wide open floor gets walls drawn twice, and can leave the robot lost for thousands of scans.**
- Input: `store_empty(30, 20)`, the demo's usual size with nothing in it. On runs 0 to 7, explore for up
  to 4,000 scans, and go home.
- Right answer: four walls, each drawn once, a finished map, and the robot at home. No wall is longer than
  the 30 m of NOTES.md's rule 4, and README.md's limits don't mention open floor.
- What it did: runs 0 to 6 had 1 to 40 points drawn twice, and the position was up to 6.2 m out. Runs 0, 3,
  5 and 6 were lost for over 2,400 scans, and didn't finish. Run 1 was never lost, called the map
  finished while it was 3 m out, and got `no_route` home.
- It happens beside shelves too. I took `store_empty(45, 18)`, with four rows like those of three rows
  that end at x = 24. Runs 0 and 4 of 8 ended lost after 5,000 scans, with 44 and 31 points drawn twice.
  On 40 by 30 m, with a round pillar 0.4 m across every 8 m, 4 runs of 4 drew walls twice and didn't get home.

**3. A robot that's pushed steadily along a stocked aisle is neither followed nor lost.**
- Input: three rows, runs 0 to 7. `drive_to` (12, 5.15) with a slack of 0.3. Then, 30 times, add 0.1 to
  `robot.truth.x` and call `robot_step(&robot, 0, 0)`. Go home.
- Right answer: the position follows, or the robot is lost. README.md has 1 m along random goods as found,
  and 3 m as lost. It was lost on all 8 when the same 3 m came between two scans.
- What it did: on every run but run 2, it was left 1.2 to 3.0 m out, and was never lost. Runs 0, 1, 4, 5
  and 6 then drove away from the dock, and got `no_route` at about x = 22. Run 3 was told `arrived` 1.2 m
  from the dock. This is the reverse of the first review's bug 1, so try a cure on both.

**4. Carrying on an unfinished map, after a load or a placing, draws walls twice.**
- Input: `store_new(30, 20)` and `robot_new` with the demo's sensor, for seeds 1 to 16. Call
  `explore(&robot, 500)`, `begin_next_night` and `get_bearings`, and explore until it's finished.
- Right answer: nothing drawn twice, by rule 4. The rows are 21 m long, the store hasn't changed, and
  README.md says that an unfinished map carries on. In one night, none of the 16 draws anything twice.
- What it did: seeds 3, 8, 11 and 15 ended finished, with 4, 5, 25 and 3 points drawn twice. Seed 11 had
  521 false cells. With `Mapper_place` at `robot.estimate` in place of the load, seeds 8 and 11 had 4 and
  24 points drawn twice, and seed 11 was told `arrived` 1.1 m from its start.

**5. Workers who walk slowly get walls drawn twice.**
- Input: `three_rows(N)`, runs 0 to 15, explored among eight workers of radius 0.22 m. Worker i, from 0,
  walks along y = 0.7, 4.45, 8.05, 11.8, 2.1, 5.85, 9.45 or 13.2. Each starts at x = 4 + 22u, and moves
  0.08 (0.7 + 0.6u) m after each scan. The u's come from `uniform`, from a state of 7919 N + 5, after
  two that are dropped. They turn back 0.25 m from a wall, or 0.9 m from the robot, between centers.
- Right answer: nothing drawn twice, by rule 4. With nobody there, that's so on all of runs 0 to 47.
- What it did: runs 0, 7, 8, 11 and 13 ended finished, with 5, 17, 1, 1 and 3 points drawn twice. Run 7's
  position went 0.84 m out. With 0.25 in place of 0.08, the four runs that I tried were fine.

**6. A worker who has left doesn't fade while the robot waits 4 m away, in plain sight of the place.**
- Input: `store_empty(16, 8)`, with a wall from x = 8 to 8.12 and a 1.2 m doorway halfway along. Start at
  `facing_for_run(2, 4, N)` with seed N + 1, for N from 0 to 3, and explore. `drive_to` (10, 4), and
  `steer_to` (9.6, 4). A worker of radius 0.22 m stands at (8.06, 4) for 12 scans, and stays while the
  robot is steered to (12, 4) or (14, 4). Then they go. Ask for the start after each `robot_step(&robot, 0, 0)`.
- Right answer: a route after about 20 scans. README.md says so under "Going home", and that firmware
  "can go on scanning and asking". From 2 m away, it took 20 or 21.
- What it did: on 7 tries of 8, it still said `no_route` after 1,000 scans, with 1 to 7 of the worker's
  cells blocked. A robot that turned as it waited got a route after 27 to 59 scans.

### Gaps for the owner to decide
I saw each of these.
- **Glass that reads as out of range is taken for open floor.** With a 3 m pane in a room's wall, the robot
  was sent into it on 4 runs of 4. README.md only says that glass keeps the map unfinished, which is so if
  it gives no reading. Then the robot was still at the pane after 2,000 scans, on 8 runs of 8.
- **A robot that's placed in the next aisle is told that it's home.** README.md says that the place can be
  believed. In restocked three rows, it then got `arrived` 4 m from the dock, on 4 runs of 4.
- **A 1.0 m doorway can close on the map later in the night.** Sent to and fro between two rooms, the robot
  was shut out of the far one on 4 runs of 12, after the map had had a way. At 1.1 m, none was.
- **Any sensor is accepted, though some don't work.** In three rows, 36 beams hadn't finished after 4,000
  scans, on 3 runs of 3. One of 60 degrees and 5 m drew walls twice on 2 of 3. With 3,600 beams and the
  usual share of dust, a night took about three times as many scans.
- **A round room turns the map.** In one that's 12 m across, `arrived` was 0.9 and 1.2 m out on 2 runs of 4.
- **The demo takes a map of another size of store.** After `--save m 1 16 12`, `--load m 1 30 20` ended
  finished, with 36 points drawn twice, and exited with 0.

### What else I tried, and found nothing wrong with
- Slanted rows, and round pillars every 5 to 8 m on a floor of 30 by 20 m.
- 16 floors of random slanted boxes and pillars, for two nights each. All finished with no false cell, and
  touched nothing. One shut the robot in, as in bug 1.
- Wheels that really go 0.88 or 1.1 of the way, turn 0.8 of it, or pull five times as hard. Turns of 1.2
  radians a scan, a repeated last beam, a radius of 900 mm, and 2 m of driving with no readings.
- A dock with the body 2 cm from a wall, two new pallets by the dock, a cage that's pushed past a parked
  robot, 900 scans of parking on a restocked night, and an unfinished map of three rows carried on.
- Eight odd sizes of the demo's store, from 16.3 by 13 to 16 by 60 and 100 by 12, with `--go-home`.
- 51,000 updates with tiny, huge and missing numbers, among loads, placings and plans. None panicked.
- Four mappers on four threads, which gave the same map as one. Memory was level over 600 loads.
