// A house's water, which is shut off so that its rooms can be drained for the winter.

pub type Water = on | off

// How the owner wants the house left. No visit changes it.
pub type Wish = drained | on | either
