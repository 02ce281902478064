# scrubmap

A library, called from C, that maps a floor from a scrubbing robot's range scans.
