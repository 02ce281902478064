# Notes

## Open questions
- **Should the robot go back to check on an obstacle that may have left?** The spec speaks only of a
  passing worker. Someone who stands still can't be told from a pallet, so they're mapped as one
  until the robot sees that spot again. If they close off the only way into a room, the map can be
  called finished without that room.

## Rules that must always hold
1. The robot is only sent to places that it can reach through known open floor, wide enough for its
   body.
2. The robot is never sent through something that its latest scan saw.
3. The map is called finished only when no unexplored edge that the robot can reach remains.
4. After a lap around the shelves, one wall still shows as one wall.
5. A worker who walks past doesn't stay on the map, and a wall doesn't fade from it.
6. A scan that's refused changes neither the map nor the robot's position.
