// Judges how the map shows each face in the store. A face that's drawn twice is told from one
// that's only out of place by first sliding the truth to where it best fits that part of the map.
#ifndef WALLS_H
#define WALLS_H

#include "robot.h"

enum { MAX_MARKS = 20000 };

// A point on a face, and what the map has on the line straight out from it.
typedef struct {
  double x, y, normal_x, normal_y;
  double thickness;  // Of the fixture behind it.
  enum { DRAWN_ONCE, DRAWN_TWICE, NOT_DRAWN } verdict;
  double displacement;  // How far from the face it's drawn, if it's drawn once.
} Mark;

// Fills `marks` with points about 25 cm apart on the faces that look onto open floor, and returns
// how many there are.
int judge_walls(const Robot *robot, Mark marks[MAX_MARKS]);

#endif
