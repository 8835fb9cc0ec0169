// Searches a list by the shape that it's known to have.

pub module
