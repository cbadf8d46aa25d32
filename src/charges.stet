// What replicas hold against the branches whose requests they've refused.

// Reports list these in this order.
pub type Offense = equivocating | forging | impersonating | jumping | stockpiling

pub data Charge { branch: Text, offense: Offense }
