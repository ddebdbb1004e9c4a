// Runs a procedure that makes weighted random choices again and again, and never takes the same
// path twice.

pub module

import ./numbers/fraction
import ./numbers/ratio

pub type Ratio = ratio.Ratio

pub type Fraction = fraction.Fraction
