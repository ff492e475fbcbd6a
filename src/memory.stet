// Keeps the process clear of three quarters of its memory limit, where the runtime stops whole
// connections. That's 48 MB for each connection that the listener has room for.
//
// Half of it is shared, for what can be refused or put off: the calls' jobs, and input that's read
// ahead. Both are Frozen, which is what the runtime counts as long-lived. The rest is for what a
// connection can't do without: one line, its parsing, and the searches of the calls that are open.
import serving

// The listener gives half of the memory limit to its connections, at this much each.
pub const per_connection = 32 << 20

// That's room for twenty of the largest jobs on every connection, with a tenth to spare.
const shared_percent = 37

// The largest job takes a quarter of this.
pub const for_parsing = 4 << 20

// A line of nonsense can take twelve times its size to parse, so one this short needs no limit.
pub const safe_to_parse = 64 << 10

pub fn has_room() -> Bool { not serving.lasts_past(shared_percent, 0) }
