// Crosses the stages of a ported calculation with those of a trusted one, to separate the errors
// that a stage introduces from those that it inherits or magnifies.

pub module

import ./wiring

pub type Stage<Name: Owned, Value: Owned> = wiring.Stage<Name, Value>
pub type Graph<Name: Key + Copy + Owned + Shown, Value: Owned> = wiring.Graph<Name, Value>
pub type GraphError = wiring.GraphError
