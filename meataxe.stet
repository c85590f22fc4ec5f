// Splits a matrix representation over a small prime field into smaller pieces, with evidence that
// can be checked.

pub module

import ./src/field

pub type Field = field.Field
