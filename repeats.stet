// Routines that are written as repeats within repeats, such as 3x(4x(30s on / 15s off), 2m rest).

pub module

import ./src/errors

// Why a text was refused, and where.
pub type Error = errors.Error
pub type Reason = errors.Reason
