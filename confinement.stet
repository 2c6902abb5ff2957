// Replays traces of a shared bus, to show why a node went quiet.

pub module

must be proved
must only panic explicitly

import ./node

pub type Node = node.Node
pub type State = node.State
