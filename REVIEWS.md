# Reviews

## 2027-01-07, at faf83f1
I found four bugs. None is in choosing a route.

"Three rows, run N" is `three_rows(N)` and `robot_at_dock(&store, N)` from hosts/c, explored until it's
finished. Positions are the floor's. A false cell is a blocked one that's over 0.3 m from anything real.
The finished maps of runs 0 to 7 have none.

### Bugs, worst first
**1. Wheels that spin in a stocked aisle drag the position along, and the robot can't get home.**
- Input: three rows, runs 0 to 7. `drive_to` (12, 5.15) with a slack of 0.3, and `steer_to` (15, 5.15).
  Give 60 updates whose wheels say 0.05 m forward, while the robot stays where it is. Each has the very
  same scan: `store_range` for 360 beams from -π, with no noise and a `max_range` of 8. Then drive to the
  dock with a slack of 0.3.
- Right answer: the position stays put, or the robot is lost. SPEC.md's wheels slip, and the mapped
  goods show that the robot hasn't moved. README.md only leaves distance to the wheels in a plain or
  restocked aisle. Among random goods, it has a robot that's 1 m out found, and one that's 3 m out lost.
- What it did: on runs 0, 1 and 5, the position went 1.5 to 1.8 m out, and the robot was never lost.
  Runs 0 and 5 then got `no_route`, 4.9 and 21.9 m from the dock, with nothing in the way. Run 1 wasn't
  home after 1,000 scans. Their maps ended with 75 to 462 false cells. With the usual noise and 0.15 m a
  scan, the same three runs went 1.7 to 5.2 m out, and all got `no_route`. At (25, 5.15), with the end
  wall in view, all 8 were fine.

**2. A robot that's carried off just after it has found its pose isn't lost, and spoils the kept map.**
- Input: three rows, runs 0 to 7. Call `begin_next_night`, and `get_bearings`, which finds the robot at
  the dock. At once, or after one more scan, carry it to (15, 5.15). Call `robot_step(&robot, 0.3, 0)` 20
  times, and ask for the dock with a slack of 0.3. Firmware that finds its pose and then idles with the
  sensor off could meet this.
- Right answer: `lost`, with the map unchanged. The middle of an aisle doesn't fit the map's corner, and
  README.md says that a robot that's carried is lost. That is the answer if it takes two more scans first.
- What it did: on all 16 tries it was never lost, and answered `arrived`, 14.3 m from the dock. The map
  gained 116 to 143 false cells. A closed room of 3 by 3 m was drawn on the map too, on 8 runs of 8, if
  the robot was carried there at once.

**3. A wall is drawn twice in a store with 30 m rows.**
- Input: `dist/scrubber --no-cross-aisles 108 39 16`.
- Right answer: nothing drawn twice, by SPEC.md and rule 4 of NOTES.md, which covers rows of up to 30 m.
- What it did: it printed `63 drawn twice`, all down the left wall, with 217 more points up to 0.49 m out
  of place. It called the map finished, and exited with 0. The other 39 of seeds 101 to 140 were fine.

**4. A save that fails in the demo destroys the earlier map.**
- Input: `dist/scrubber --save m 1 16 12`. Then, with a size limit standing in for a full disk, in bash:
  `(trap '' XFSZ; ulimit -f 20; dist/scrubber --load m --save m 1 16 12) | tail -1`.
- Right answer: it exits with 2, and m still loads. README.md says to keep last night's copy until the
  new one is safely written.
- What it did: it said why and exited with 2, but m was cut from 68,356 bytes to 20,480, and is refused as
  damaged. The library isn't at fault.

### Gaps for the owner to decide
I saw each of these. They may be deliberate, but could hurt. README.md and NOTES.md don't name the first
three.
- **A dead sensor still gets routes.** With every range NaN, the robot is never lost, and is guided by
  its wheels alone. Going home in three rows, it drove into a fixture on 3 runs of 4, and was told
  `arrived` 1.4 to 4 m from the dock.
- **One wild reading from the wheels is believed, if it leads off the map.** After a false 30 m forward
  at (15, 5.15), the robot was 29 m out, wasn't lost, and had `no_route` home, on 3 runs of 3.
- **A corner needs more slack than a wall.** README.md's body radius and 0.3 m was enough all along a
  wall, but got `no_route` for a room's corner from 2 headings of 3.
- **Someone who has gone can strand the robot** (open question 2). With a worker drawn in the only
  doorway, who left once out of range, the dock had `no_route` on 4 runs of 4. Following `plan` cleared
  it each time, though the map had been finished. README.md only suggests that for an unfinished map.
- **A door that was shut for the first night hides its room.** On the second, with the door open 7 m from
  the dock, the plan was `finished` after one scan, with the room unmapped, on 4 runs of 4.
- **A display against a wall spoils a kept map.** With one that's 4 m long and 0.4 m deep on the far wall
  of three rows, one drive there left the robot over 0.4 m out, with 7 to 11 points drawn twice, on 4 runs
  of 4.
- **A wrong placing isn't noticed later either.** Placed 3 m out along a restocked aisle, the robot was
  believed, as the owner has settled. But it wasn't lost once the end wall came into view. It got
  `no_route` home, on 4 runs of 4.
- **`arrived` can be behind a shelf.** At (15, 2.3), it has arrived at (15, 4.2) with a slack of 2.
- **A route can lead to where scans are refused.** From x = 199 on open floor, the best ended at 201.2.
- **The largest settings are slow.** With a radius of 2 m on about 500 by 500 m of open floor, a route of
  1 m took 26 s, and a plan 28 s. An update with 1,000 particles and 3,600 beams of 50 m took 109 s.

### What else I tried, and found nothing wrong with
- 1,000 positions and slacks, half of them on cells' centers and borders, against a search of my own.
  Every answer agreed, each route was the cheapest, and only its last cell was near enough.
- 49 more demo nights with `--go-home --save`, each followed by one with `--load`.
- Whole nights and going home, with 90 to 1,440 beams, sensors of 4 and 30 m, and of 180 and 270 degrees,
  steps of 3 and 40 cm, radii of 150 and 500 mm, no noise, and one particle.
- A 3 cm pole, thin partitions over four nights, restocking during a night, parking or turning for 3,000
  scans, turning while lost for 400, and a door that shuts and opens again, with steps of up to 0.7 m.
- 360 loads with a new pallet near the dock. All were found, and within 0.12 m, apart from 4 with a 180
  degree sensor, which were up to 0.26 m out.
- Saved maps cut short at every byte, and 6,000 with changed bytes and a correct checksum.
