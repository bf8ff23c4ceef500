// Finds the places in a large grid that resemble a small masked pattern.

pub module
