// What replicas hold against the branches whose requests they've refused.

// Reports list these in this order.
pub type Offense = equivocating | forging | impersonating | jumping | stockpiling

pub data Charge { branch: Text, offense: Offense }

// The branches that the charges are against, each once, in the order of names that versions use.
pub fn charged_branches(charges: Set<Charge>) -> List<Text> {
  claim every name: Text {
    result.has(name) == any charge in charges { charge.branch == name }
  }

  Set.of(charges.map(charge => charge.branch)).keys().sorted()
}

pub fn offenses_of(branch: Str, charges: Set<Charge>) -> List<Offense> {
  Offense.all.filter(offense => charges.has(Charge { branch, offense }))
}
