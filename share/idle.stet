// A sign-in ends after this long without use, since many applicants use a library's computer.
pub const idle_minutes = 30
pub const idle_limit = 1m * idle_minutes
