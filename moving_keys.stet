// An ordered collection whose keys change steadily with time.

pub module

import ./fraction

pub type Fraction = fraction.Fraction
