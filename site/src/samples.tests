// Throws whose verdicts were worked out by a separate program, for the other tests to use.
import ./throws { Throw }

// Settles into 2 after 10 hops and 6.919 seconds.
pub const walk = Throw { ball: :rubber, push: 10, lift: 26 }

// The seconds after which it makes its first four landings.
pub const walk_landings = [0.567693, 1.224114, 1.871634, 2.524456]

// Both settle into 2·2·3 after 27 hops, the first after 18.265 seconds.
pub const canter = Throw { ball: :rubber, push: 15, lift: 20 }
pub const other_canter = Throw { ball: :rubber, push: 14, lift: 20 }

// Jumps 2, 2 and 2, and trips on a riser after 2.267 seconds.
pub const trip = Throw { ball: :rubber, push: 18, lift: 20 }
