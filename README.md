# scrubmap

scrubmap is a library for the C firmware of a floor scrubbing robot that's left overnight in a store.
The firmware gives it each range scan, and what the wheels say about how far the robot has moved. The
library builds a map, works out where the robot is, and gives routes to the unexplored floor that's most
worth visiting, or back to the dock. The map can be kept from night to night. The firmware does the
driving.

It has only been tried in a simulated store. **It can send the robot into glass,** so read
[Limits](#limits) before you use it on a real floor.

## Try it
You need `stet` and a C compiler. Run these from this folder:

    hosts/c/build.sh
    dist/scrubber

This leaves a simulated robot in a 30 by 20 m supermarket, with slipping wheels, a dusty sensor and a
worker in one aisle. After about half a minute it prints its map over the truth, and then this:

    Drove 205 m, with 1748 scans, and stayed 0.28 m clear of everything.
    Position error: 0.05 m now, 0.09 m at worst, and 18.4 m by the wheels alone.
    Lost for 0 scans.
    Floor: 100.00% open, 0.00% wrongly blocked, 0.00% unseen.
    Points on walls: 1310 drawn once, 0 drawn twice, 6 not drawn.
    Of those drawn once, 0 are over 0.3 m out of place, and the worst is 0.10 m out.
    Nothing is cut off.
    The map is finished.

A point on a wall is drawn twice if the map has two lines of blocked cells for it, and the picture marks
it with a `2`. One line in the wrong place is only out of place. [The demo's options](#the-demos-options)
give other stores and other nights.

## Call it
Save the program below as firmware.c. These commands build the library, link the program with it and
run it:

    stet build --lib c scrubmap.stet -o dist/c
    cc -O2 -Idist/c firmware.c dist/c/scrubmap_rt.c dist/c/libscrubmap.a -pthread -lm -o dist/firmware
    dist/firmware

```c
#include <math.h>
#include <stdio.h>
#include "scrubmap.h"

int main(void) {
  scrubmap_Settings settings = {.body_radius_mm = 300, .particle_count = 30, .seed = 1};
  scrubmap_MapperOrBadSettings made = scrubmap_Mapper_new(&settings);
  if (made.kind != scrubmap_MapperOrBadSettings_ok) return 1;
  scrubmap_Mapper mapper = made.ok;

  // Hand over each scan, with what the wheels say has happened since the last one.
  double ranges[360];
  for (int i = 0; i < 360; i++) ranges[i] = INFINITY;  // Nothing is within range.
  scrubmap_Scan scan = {.first_angle = -M_PI, .angle_step = M_PI / 180, .max_range = 4, .ranges = {ranges, 360}};
  scrubmap_Motion wheels = {.forward = 0.1, .left = 0, .turn = 0};
  for (int i = 0; i < 3; i++) {
    scrubmap_EstimateOrRefusal answer = scrubmap_Mapper_update(&mapper, &scan, &wheels);
    if (answer.kind != scrubmap_EstimateOrRefusal_ok) return 1;
    printf("At (%.1f, %.1f)\n", answer.ok.pose.x, answer.ok.pose.y);
  }

  // Ask where to go, every few steps.
  scrubmap_Plan plan = scrubmap_Mapper_plan(&mapper);
  if (plan.kind == scrubmap_Plan_explore) {
    scrubmap_CellList route = plan.explore.data[0].cells;
    scrubmap_Point goal = scrubmap_center_of(&route.data[route.size - 1]);
    printf("Go to (%.1f, %.1f), through %zu cells\n", goal.x, goal.y, route.size);
  }

  scrubmap_drop_Plan(&plan);
  scrubmap_drop_Mapper(&mapper);
}
```

It prints three positions, and then `Go to (2.7, -2.4), through 25 cells`.

Positions are in meters and radians from where the robot started its first night, with x ahead and y to
its left. The map has 10 cm cells, each of which is unknown, open or blocked. It grows as needed, for a
robot that stays within 200 m along each axis. Read it with `Mapper_area`, `Mapper_ground` and
`Mapper_blocked_chance`. dist/c/scrubmap.h describes every call, and hosts/c/driver.c shows how to act on
each answer.

## How a night goes
The firmware gives each scan to `Mapper_update`, which returns the robot's *pose*: its position and its
heading. That comes from one of the likeliest of many guesses at the robot's path, called *particles*.

Every few steps, the firmware asks `Mapper_plan` where to go. A plan leads to an *edge*, where known floor
meets unknown. It keeps out of *tight gaps*, which the body only just fits through.

Floor that the robot has seen but can't get near is *cut off*, and each piece of that is a *patch*. Once no
edge remains, the robot takes a *second look* at whatever closes the way to each patch, since it may have
been a worker who has now left. Then the plan is `finished`, and `Mapper_route_to` gives the way home.

The robot is *lost* if its scans stop fitting the map, or if three in a row are *blind*, which means that
they have hardly any readings. The firmware can *place* the robot, by saying where on the map it has been
put. Loading a saved map places it at the dock. Either way, it's lost until a scan *bears out* that place
by matching the map there.

## What's proved
These rules hold for every call that returns. They're about the library's map, and where it believes the
robot is. Either can be wrong without the robot being lost (see Limits).

"The latest scan" is the last one that wasn't refused, even if it had no readings. Room is counted in whole
cells, so a gap has to be 10 to 30 cm wider than the body on the map, and a real doorway needs more.
A tight gap that's barred (see Doorways) counts as closed in all of these rules. That just the tight gaps
are barred, and that the robot gets back through the others, are only tested.

- **Every route is safe on the map.** It starts in the cell of the pose that the latest update returned, and
  has no jumps. Wherever in its cells the robot's center is, the whole body is on open cells, and on none
  that the latest scan hit. Working out where a beam's hit lies is only tested.
- **An exploring route ends at an unexplored edge,** or once none is left, within 2 m of a closed way that
  needs a second look.
- **A route to a position ends near enough,** and asking for one changes nothing. That it's the cheapest,
  and that only its last cell is near enough, are only tested.
- **`Mapper_route_to` gives the first answer that's true** in the table under Go home. So it only says
  `no_route` when the map itself has no way, or none but by a barred gap.
- **Barring gaps never costs the robot its way to the dock's cell,** if the map has one.
- **The plan is `finished` exactly when** the robot isn't lost, has room where it stands, can reach no
  unexplored edge, and has a second look on record for each closed way that was found. Every listed patch
  has at least one such way.
- **The cell that's given for a patch is cut off.** Where no floor is cut off, the map is finished as soon as
  no edge remains. Finding every patch, its area and the ways to it is only tested.
- **A second look only begins once no edge remains,** and one that has ended stays on record all night.
  Scans that are taken while the robot is lost are no part of it. The rest is only tested: that the robot
  is sent to look, that it stays within 2 m of the way for long enough for something to fade, and that
  it's then done with that way.
- **A refused scan or placing changes nothing.** Which scans are refused is only tested.
- **A placing, or a request for a route, is refused exactly when** a number is out of range or isn't
  finite. Which reason it gives is only tested.
- **A robot that's lost is sent nowhere, and its scans don't change the map.** Noticing that it's lost, and
  that it's been put back, is only tested.
- **After three blind scans in a row, the robot is lost,** in the update, the plan and any route. Which scans
  are blind, and that it carries on when readings return, are only tested.
- **A saved map comes back exactly, or is refused.** If the bytes that a save returned load, with any
  settings, every cell has the ground and the chance that it had. That they do load, that damaged ones
  don't, and that they keep where the robot has driven, are only tested.
- **After a load or a placing, the robot is lost until a scan bears out its pose.** That's checked on every
  call, by how well the scan matches the map. That the check passes right places is only tested, and it
  passes some wrong ones (see Limits).
- **Placing keeps the looks that have ended,** and stops one that's under way. A load begins with none.
- **Each scan that isn't refused counts as a visit** to the square meter that the robot is in, and a load
  begins with no visits. That visits lower an edge's rank is only tested.

## What's only tested
These hold in the tests' simulated stores, and aren't proved. No real sensor has been tried.

- The map and the position match the real floor, and one wall is still one wall after a lap. The scripts
  in test/ and slow/nights.sh compare them with the truth, with flat shelves and with stocked ones.
- A straight aisle is mapped straight, for goods that the test draws at random, and a plain one comes out
  the right length.
- A passing worker fades and a wall doesn't. Particles differ where a scan can't tell them apart.
- The robot finds its pose again after a shove in a stocked aisle. It's lost when it's carried further, to a
  different room or to open floor, until it's put back, even just after a load or a placing. A scan that's
  blank or mostly hidden doesn't end that. The sizes are under Limits.
- Among random goods, the position stays within 0.5 m when the wheels spin or the robot is pushed along, or
  else the robot is lost. slow/mishaps.sh tries that, and a dead sensor, from 8 headings.
- A pallet that comes, goes or is pushed by doesn't make the robot lost, and nor does an ordinary night.
- A room is mapped if whatever closed its doorway has gone, and listed if that stays or the doorway is too
  narrow. slow/doorways.sh tries that from 12 headings, and the patches are compared with a plain search on
  drawn maps.
- A placed robot finds its pose from 0.3 m and 0.3 radians out, though the goods have been restocked, one
  pallet has gone and another has come. Walls stay put from night to night, and a shut door gets its fresh
  look. slow/kept_maps.sh and slow/restocking.sh try those, and the rates are under Limits.
- An unfinished map that's carried on, after a load or a placing, has each wall once. slow/carrying_on.sh
  tries that 32 times.
- A robot that follows routes really gets to the dock or a spill without touching anything, on a finished,
  unfinished or restocked map. slow/routes.sh tries that from 8 headings.
- Routes are the cheapest and are ranked well, and exploring comes to an end.
- No input makes a call panic, including the bytes for a load.

## The demo's options
The full command is `dist/scrubber [OPTIONS] [SEED [WIDTH DEPTH]]`, for a store from 16 by 12 to 100 by 60 m.
Given another size or option, it prints its usage and exits with 2.

| Option | What it does |
|-|-|
| `--stocked` | Puts goods on the shelves. Each half meter is set back by up to 13.5 cm, in a pattern that repeats |
| `--random-goods` | Sets each face of each half meter back by its own amount, from 0 to 15 cm |
| `--no-cross-aisles` | Leaves each row in one piece, 9 m shorter than the store is wide |
| `--go-home` | Once the map is finished, drives back to the start with a slack of 0.3 m, and prints how far from there the robot really ended |
| `--save FILE` | Saves the map at the night's end, after any drive home |
| `--load FILE` | Starts from a map that was saved with the same seed and size |

If a file can't be read or written, or is refused, the demo says why and exits with 2. If 100 scans don't
bear a loaded map out, it gives up and exits with 1. It also says so and exits with 1 if it can't get home.

The store has a closet that's too narrow to enter. If the robot sees far enough into it, it's listed by its
place in the store. `dist/scrubber 1 16 12` prints `Cut off: 3.02 square meters, at (14.3, 11.2).`

## Follow a plan
`Mapper_plan` gives one of these:

| Plan | It means | The firmware should |
|-|-|-|
| `explore` | Here are up to five routes, best first | Follow one, and ask again soon |
| `finished` | No edge that the robot can reach is unexplored, and each closed way has had a second look. It lists the floor that's cut off | Stop, and report the list |
| `wait` | Something that was just seen is in the way | Turn on the spot and scan again |
| `cramped` | The robot isn't on enough known open floor | Scan again, turn or edge away |
| `lost` | The latest scan doesn't fit the map, the last three were blind, or none has yet borne out a load or a placing | Stop, turn and scan again. If that goes on, have the sensor seen to, or have it put somewhere known and place it |

A scan is blind if it has no beams, or under a tenth of them have a reading. A beam that met nothing within
range has one. A refused scan neither counts toward the three nor breaks the row. When readings return, the
robot carries on unless they contradict the map. Until then only the wheels say which way it faces, so after
more than about 40 blind scans of turning it may have to be placed. Stop following a route as soon as an
update says `is_lost`.

Someone who stands still is an obstacle until the robot sees that they've gone. So once no edge
remains, the robot is sent for a second look at whatever closes the way to floor that it has seen.
That's an `explore` plan with one route, whose `edge_width` is 0. At its end, keep turning on the spot
and scanning until the plan changes, which takes about 46 scans with a sensor that sees all around. If
the way opens, exploring goes on. If not, the robot isn't sent there again that night.

`plan.finished` lists the patches that are still cut off, largest first, each with its `area` in square
meters and a `cell` near its middle. Floor is cut off if it's further than the body's radius and half a
meter from anywhere that the robot can reach, and a patch of under half a square meter doesn't count.
The area is only what was seen, so the room may be much larger. Drop a `finished` plan like any other.

An edge that the sensor can never settle, such as glass that gives no reading, goes to the back of the
ranking, but keeps the map unfinished. The firmware decides when to stop.

## Go home

`Mapper_route_to` gives the cheapest route to any position on the map, such as the dock or a spill,
whether or not the map is finished. A cell is near enough if it holds the position, or its center is within
the slack of it, which can be from 0 to 2 m.

```c
// Returns true once the robot is by the dock. Each of the four moves hands its scans to Mapper_update.
bool go_home(scrubmap_Mapper *mapper) {
  scrubmap_Point dock = {0, 0};
  bool has_explored = false;
  while (has_battery()) {
    scrubmap_DirectionsOrBadTarget answer = scrubmap_Mapper_route_to(mapper, &dock, 0.3);
    if (answer.kind != scrubmap_DirectionsOrBadTarget_ok) return false;
    switch (answer.ok.kind) {
      case scrubmap_Directions_arrived: return true;
      case scrubmap_Directions_route: drive_a_few_steps(mapper, answer.ok.route); break;
      case scrubmap_Directions_wait:
      case scrubmap_Directions_lost: turn_on_the_spot(mapper); break;
      case scrubmap_Directions_cramped: edge_away(mapper); break;
      case scrubmap_Directions_no_route:
        if (has_explored) return false;
        follow_plans_until_finished(mapper);
        has_explored = true;
        break;
    }
    scrubmap_drop_Directions(&answer.ok);  // Only a route holds memory.
  }
  return false;
}
```

The answer is the first of these that's true:

| Answer | It means | The firmware should |
|-|-|-|
| `lost` | The latest scan doesn't fit the map, the last three were blind, or none has yet borne out a load or a placing | Turn and scan again, as for a plan |
| `arrived` | The robot's cell is near enough | Stop |
| `cramped` | The robot isn't on enough known open floor | Scan again, turn or edge away |
| `no_route` | No known open floor that's wide enough leads near enough (see Doorways) | Follow the plan until it's `finished`, even if it was before, and ask again. Only then give up, or allow more slack |
| `wait` | The map has a way, but something in the latest scan closes it, if only dust | Turn on the spot and scan again |
| `route` | Here are its cells, in the same form as an exploring route's | Follow it, and ask again soon |

A number that isn't finite, a position beyond 200 m or a slack that's out of range is refused, as
`not_finite`, `too_far` or `bad_slack`.

The body has to fit where a route ends, so give a position that's against a wall a slack of at least the
body's radius and 0.3 m, and one in a corner more. Arriving says nothing of the heading, and a load expects
the robot within 0.3 m and 0.3 radians of how it first stood. So the firmware does the docking itself, or
places the robot after the load.

At worst, a call takes about as long as a plan with nothing in its way, or half of one on a finished map.

## Keep the map

```c
// At any time, even when lost. Keep last night's copy until this one is safely written.
scrubmap_U8List saved = scrubmap_Mapper_save(&mapper);
write_to_flash(saved.data, saved.size);
scrubmap_drop_U8List(&saved);

// The next night, in place of Mapper_new. The settings can differ.
scrubmap_Bytes stored = read_from_flash();
scrubmap_MapperOrBadLoad loaded = scrubmap_Mapper_load(&settings, stored);
if (loaded.kind != scrubmap_MapperOrBadLoad_ok) {
  switch (loaded.failed.kind) {
    case scrubmap_BadLoad_bad_settings: return report("the settings are wrong");
    case scrubmap_BadLoad_damaged: return report("the map is damaged");
    case scrubmap_BadLoad_later_format: return report("the map needs newer firmware");
  }
}
scrubmap_Mapper tonight = loaded.ok;

// Loading places the robot where its first night began. If it has been put anywhere else, say where.
scrubmap_Pose pose = {.x = 12.5, .y = -3, .heading = M_PI / 2};
if (scrubmap_Mapper_place(&tonight, &pose).kind != scrubmap_NothingOrBadPlace_ok) return report("no such place");
```

After a load or a placing, the plan is `lost` until a scan bears the map out there, so turn on the spot
and scan. The robot can be 0.3 m and 0.3 radians from where it was said to be. Put it down within 7 m of
an aisle's end if you can (see Limits). A map with no walls on it can't be borne out, so start a new one
instead.

Floor from earlier nights counts as known, so an unfinished map carries on and a finished one isn't
explored afresh. After a load, each way to cut-off floor gets a fresh look, including a shut door that
the robot drove through on any earlier night. Placing isn't a new night, and keeps the looks that have
ended.

## Time and memory
These figures were measured on earlier code.

On one desktop core, with 30 particles and 360 beams, an update takes about 17 ms, or 75 ms while the
robot is lost or just after a shove. A plan takes about 25 ms for each 1,000 m² of open floor. Listing
what's cut off adds about a tenth to that, or doubles it if the robot is shut out of most of the floor.
Looking for tight gaps (see Doorways) adds about a sixth to a plan or a route, or doubles it if there's one.
When the robot has stayed in one place for 16 scans, one update also takes up to a plan's time, to see
whether a look should begin, and then at longer intervals of up to 128 scans. A 100 by 60 m store took
about 80 MB. Running out of memory aborts the process, unless the call is inside `scrubmap_TRY`.

The demo's usual night saves as 200 KB. A 100 by 60 m store is 2 MB, and takes about 20 ms to save or to
load. After a load or a placing, each particle keeps two maps, so an update takes about twice as long.
The scan that finds the pose takes about 250 ms.

## Limits
A figure that's marked "earlier code" was measured before the library last changed how it tracks the
robot, and may differ now.

### Glass
**Warning: the robot can be sent into glass.** Glass that reads as out of range is taken for open floor,
and routes lead into it. Cover it, or keep the robot away from it by some other means.

### Sensors and settings
The library accepts any sensor, but one with 36 beams, or one that sees only 60 degrees, maps poorly. With
the largest settings, such as 1,000 particles and 3,600 beams of 50 m, an update takes over a minute.

### Open floor and round rooms
The sensor has to reach enough walls. With an 8 m sensor, an empty floor of 30 by 20 m had doubled walls on
6 runs of 8, and on 5 the robot didn't get home. Four runs were fine at 24 by 16 m, and so were four with a
12 m sensor.

A round room looks the same at every heading, and can leave the position a meter out.

### Slow workers
Eight workers who walked slowly left one or two points drawn twice, on 6 runs of 16.

### Long rows
Down a plain aisle that's longer than the sensor can see, only the wheels say how far the robot has
come. So long, plain rows can be drawn out of place, or twice. Goods on the shelves help. These nights
had the 8 m sensor:

| Rows | Store | Shelves | Nights with a doubled wall | Walls were out of place by up to |
|-|-|-|-|-|
| 14 m | 55 by 35 m | Flat | 0 of 8 | 0.3 m |
| 21 m | 30 by 20 m | Flat | 0 of 6 | 0.1 m |
| 30 m | 39 by 35 m | Flat | 0 of 4 | 0.2 m |
| 46 m | 55 by 35 m | Flat | 5 of 16 | 1.4 m |
| 14 m | 55 by 35 m | Goods | 0 of 12 | 0.3 m |
| 30 m | 39 by 35 m | Goods | 0 of 8 | 0.3 m |
| 46 m | 55 by 35 m | Goods | 0 of 8 | 0.3 m |

A plain corridor, such as the stockroom, counts too. On earlier code, one night in a flat 100 by 60 m store
doubled nothing, and had walls up to 0.4 m out of place.

The flat nights that doubled are seeds 2, 8, 13, 14 and 16, with 3 to 23 points each. On 2 and 13, the
robot ended over a meter out. slow/nights.sh lets up to 4 of its 16 nights with 46 m rows have doubled walls
or misplaced floor, and names them.

Walls that were only seen from afar can keep some unknown cells, at up to 5% of their points.

### Doorways
A wall's cells reach a little beyond the wall, by an amount that depends on how it lies across the
grid, and that can grow as it's seen again. So the robot keeps out of a *tight* gap, which it fits through
now but might not later. That goes by the measured distance between the two sides. For a body 0.6 m wide,
it's under 0.91 m in a wall that runs along the grid, rising to 1.07 m on a slant. For one of 0.4 m, those
are 0.71 and 0.79 m. What was seen behind it is listed as cut off.

A tight gap is still used if the way to the dock needs it, or would otherwise be about 100 m longer. So a
dock can be in a narrow bay, and a robot that was pushed through a tight doorway gets out if it fits.

A body 0.6 m wide was started 48 times, at 16 headings, with a second room behind each of these doorways
(slow/ways_back.sh).

| Doorway | 0.8 m | 0.9 m | 1.0 m | 1.1 m |
|-|-|-|-|-|
| Runs that went through | 0 | 0 | 12 | 48 |
| Runs that got home | 48 | 48 | 48 | 48 |

A doorway that's only just wide enough can still close on the map, if its wall is at about 45 degrees to the
grid. At random headings with one particle, that shut the robot in on 1 run of 48 at 1.07 m, 1 of 80 at
1.08 m, and none of 140 at 1.1 m.

### An edge beside a plain wall
A cell that noise has hit once or twice stays unknown until it's hit again, which can hold the robot
there for hundreds of scans. With 1 cm of noise, the drawn tests meet it on a few runs in a thousand.

### What a second look can miss
- A room that was never seen into, or of which less than half a square meter of cut-off floor was seen,
  gets no look and isn't listed. The closet is like that on the demo's usual night.
- A worker who leaves after the look, or in about its last 20 scans, still closes the way. The room is
  listed, but not mapped.
- One look covers every way that's in sight within 2 m, for the rest of the night. That includes one
  that only closes later, or that it sees from too far to the side for an obstacle to fade.
- A door that has shut with no gap looks like wall, unless the robot had driven through it. Then the
  look is at any gap that leads to the same floor, or if there's none, where the wall seems thinnest.
- A door that was shut all the first night can hide its room on later ones. The map has it as wall, so
  the plan can be finished with the door open and the room unmapped.
- A door that has opened can start to fade while the robot is on its way. The map is finished as soon as
  the body fits through, so part of the door may stay on it until the robot next passes.
- A narrow sensor's look goes by the number of scans, so it counts on the robot turning. Scans with no
  readings don't count at all.
- Someone who was drawn where they close no way gets no look. They stay on the map until the robot
  happens to see through the place.

### Going home
On 40 of the demo's nights, in stores of up to 30 by 20 m, the robot always got home, and really ended
0.24 to 0.35 m from where it began. That was measured on earlier code.

Someone who stands in the only way for 7 scans is on the map, and `wait` becomes `no_route`. That lasts
until the robot has seen through the place, for up to 20 scans. So turn while you wait, since the beams of
a robot that stands still can keep missing it. A route doesn't send the robot there to look, but a plan does,
so follow the plan until it's finished and ask again before giving up.

The slack is measured in a straight line, so a large one can end a route in the next aisle. A position in
a corner needs more slack than one against a wall.

### Shoves
The robot was moved in an aisle of a 20 by 14 m store, with its wheels reporting nothing. Each kind of
shelf had 10 runs, with the sensor that sees all around. It has found its pose if that's right to 10 cm
and 0.02 radians. **This table, and the rate below it, were measured on earlier code.**

| Move | Repeating goods | Random goods | Flat shelves |
|-|-|-|-|
| Turned 0.6 radians left, or 0.8 right | Found | Found | Found |
| 0.5 m along, 0.5 m across and 0.5 radians | Found | Found | 7 found |
| 1 m along | 9 found, and 1 about 11 cm out | Found | Not noticed |
| 3 m along | Lost | Lost | 2 lost |
| A quarter turn | Lost | Lost | Lost |
| A half turn | 6 lost | Lost | 3 lost |
| To the next aisle | Not noticed | 9 lost | Not noticed |

A run that's neither found nor lost goes on with a wrong pose, which spoils the map. In a flat aisle,
a move along it looks like the far wall coming or going. A half turn, or a move to the next aisle, can
leave the view much as it was. And if a pallet is the only landmark in a plain aisle, pushing it can
move the robot's position with it. A sensor that sees 240 degrees or less notices a quarter turn, but
missed 3 m along random goods on 6 runs of 6.

### Spinning wheels and steady pushes
Among random goods, the scans overrule wheels that are wrong by up to 0.6 m a scan. The position is
usually out by about 0.1 m before that's noticed, or 0.2 m with goods on one side only. In a plain aisle,
nothing shows it, so the position follows the wheels and the robot isn't lost. Goods that repeat can be
matched in the wrong place.

One wild reading from the wheels is believed if it leads off the map, where nothing can contradict it.

### Placing
The robot isn't searched for beyond 0.6 m and 0.6 radians, and a wrong place that looks the same is
believed, which spoils the map. It was put down 200 times for each line here, at random places in a 30 by
14 m store with three rows of random goods, and turned for 20 scans. Apart from the first line, the
goods had been restocked and one of four pallets moved. The ends are within 7.5 m of an end wall.
**This table, and the figures below it, were measured on earlier code.**

| It was really | Near the ends | In the middle of an aisle |
|-|-|-|
| 0.3 m and 0.3 radians out, with nothing changed | All within 0.11 m | All within 0.14 m |
| 0.3 m and 0.3 radians out | All within 0.12 m | All believed, and up to 0.3 m out along it |
| In the next aisle | 66 of 110 believed | 54 of 90 believed |
| 1 m along | 1 of 96 believed | 95 of 104 believed |
| 3 m along | 9 of 77 believed | 99 of 123 believed |
| Turned by a quarter | None believed | None believed |
| Turned by a half | None believed | 31 of 100 believed |
| Anywhere else | 1 of 109 believed | 3 of 91 believed |

Those distances include the map's own error. In the middle of an aisle that's plain or has been
restocked, nothing says how far along the robot is, so the firmware's word is taken. On 12 runs that began
up to 0.3 m out, the error was 0.1 m or less once the aisle's end had come into view.

A wrong placing that's believed may never be noticed, even once the aisle's end is in view.

The robot stays lost if over 2 m of surface in sight has come, or has gone, which is more than a pallet
and a worker. It also does if most of what it sees is unmapped. Place it somewhere else then.

### From night to night
One map of that store was toured through ten restockings, with four pallets moved each night, from 16
headings (slow/restocking.sh). The robot was never lost, and no outer wall ended over 0.15 m out of place.
**0 runs of 16 were spoiled,** where one point of a wall or a shelf that's drawn twice spoils a run.

The demo's store was explored for 500 scans with 16 seeds, and carried on after a load, or a placing
(slow/carrying_on.sh). **0 runs of 32** had anything drawn twice, or failed to get home.

On a later night, the robot is held to the earlier map by flat faces that are within about half a meter
of where that has them. So the first night's errors are kept, and not mended. If something over 1.5 m
long is put up to half a meter in front of a wall, or taken from there, the robot can take it for the wall
and be out by as much until other walls come into view. After shelves have been moved, start a new map.

### The demo's files
A save that fails destroys the earlier file of that name. The demo can also accept a map of another store,
and spoil it.

## Where things are
To check a change, run `stet prove --thorough` and then `stet test --thorough --scripts`.

| Path | What it has |
|-|-|
| scrubmap.stet | What C calls |
| saved_map.stet | The bytes that a map is saved as. saved/ records their types, so that old maps go on loading |
| proved.stet | The claims that span several calls |
| mapping/ | The particle filter, starting at filter.stet, with scans, the grid, alignment and placing. travel.stet chooses between a slip, a shove and a slide |
| planning/ | The search for edges and their ranking, floor that's cut off, second looks, tight gaps, and routes to a position. rules.stet defines the words in the claims |
| hosts/c/ | The simulated store and robot, the driving, the printout and the C tests |
| tests/ | The Stet tests of the whole library, by subject. A module's own tests are beside it |
| test/ | The scripts that run the C tests and the demo |
| slow/ | The scripts that take minutes, and measure many of the rates under Limits |
