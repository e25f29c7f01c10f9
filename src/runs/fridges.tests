// Refrigerators that several files' scenes use.
import ./site { Fridge, Nap, day, time_at }

pub const door = Fridge { id: "door", reads: [(100, 105, 11)] }
pub const outage = Fridge { id: "outage", reads: [(700, 745, 11)] }

// Alone, it's exceeded for 8 pieces.
pub const spoiled = Fridge { id: "spoiled", reads: [(800, 1000, 11.5)], reply_delays: [0s] }
pub const warm_night = Fridge { ..spoiled, id: "warm_night", reads: [(100, 150, 11.5)] }

// The gateway always says that it should have woken five minutes ago.
pub const overdue = Nap { until: time_at(9 * day), promise: -5m }
pub const sleeper = Fridge { ..warm_night, id: "sleeper", naps: [overdue] }
