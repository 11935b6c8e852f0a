// What the page shows while Coffee is on.

pub data Gauge { cells: Int }
