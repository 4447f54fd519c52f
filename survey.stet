// Turns the bytes from a survey receiver into position fixes and averaged points.

pub module
