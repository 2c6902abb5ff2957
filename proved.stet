// Laws about several steps of a node. This file is only here for its proofs.
import ./node { Node }

// It doesn't matter how a stretch is cut up.
pub proof fn stretches_add_up(node: Node, first: Size, second: Size) {
  require first + second <= 1 << 56

  claim node.after_recessive(first).after_recessive(second) == node.after_recessive(first + second)
}
