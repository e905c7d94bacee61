// The time at which tests date their records, when there's no server to do it.
pub const some_time = Moment.from_seconds(1_800_000_000)

pub fn second(count: Int) -> Moment { some_time + count * 1s }
