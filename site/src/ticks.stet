// The rules move in whole ticks, so that they play out the same way on every screen.

pub const milliseconds = 20
pub const per_second = 1000 / milliseconds
