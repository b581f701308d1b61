// How far the real bench may be from the one that's drawn, either way, in micrometres.
import json { Json }

pub const max_tolerance = 5000

pub type Tolerance = Int where 0 <= it <= max_tolerance

// `placing` holds along the rows and along the columns at once, and `glass` is for a thickness.
pub data Tolerances { placing: Tolerance = 500, glass: Tolerance = 100 }

pub Tolerances is Json
