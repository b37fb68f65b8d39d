// How many suggestions an editor can decide together.
pub const max_batch = 5_000
