// Crosses the stages of a ported calculation with those of a trusted one, to separate the errors
// that a stage introduces from those that it inherits or magnifies.

pub module
