// Where `ellipsoid` and `descent` look. A box has a range for each coordinate of its points.

pub data Range { low: F64, high: F64 }

// A point of the box, in the box's own coordinates, and what it costs.
pub data Found { point: List<F64>, cost: F64 }
