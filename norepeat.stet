// Runs a procedure that makes weighted random choices again and again, and never takes the same
// path twice.

pub module

import ./numbers/fraction

pub type Fraction = fraction.Fraction
