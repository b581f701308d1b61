// Plans that earlier pages saved.

// The page saved this before it had tolerances or divisions.
pub const earlier_michelson: Str = embed "../../old_plans/michelson_before_tolerances.json"

// The page saved these while it knew a path by its T's and R's alone.
pub const old_michelson: Str = embed "../../old_plans/michelson_with_dump.json"
pub const old_walk_off: Str = embed "../../old_plans/walk_off_with_monitor.json"
