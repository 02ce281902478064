// Maps a floor from a robot's range scans, tracks the robot, and suggests where to explore next.
