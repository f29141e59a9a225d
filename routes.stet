// Maps street addresses to mail carrier routes through odd, even and mixed ranges of house numbers.
// This is all that other projects can see. Each type brings its public fields and methods.

pub module

import ./src/address
import ./src/house_number
import ./src/index
import ./src/placeholder
import ./src/range
import ./src/range_file
import ./src/street

pub type HouseNumber = house_number.HouseNumber
pub type Whole = house_number.Whole
pub type Suffix = house_number.Suffix
pub type Side = house_number.Side

pub type Street = street.Street
pub type Address = address.Address

pub type Range = range.Range
pub type Parity = range.Parity
pub type InvalidRange = range.InvalidRange

pub type Index = index.Index
pub type Answer = index.Answer
pub type Conflict = index.Conflict

pub type Loaded = range_file.Loaded
pub type Refusal = range_file.Refusal
pub type Reason = range_file.Reason
pub type Placeholder = placeholder.Placeholder
pub type BadFile = range_file.BadFile

// Returns an index of a CSV text's ranges, and the rows that it refused. The first row names the
// columns street, first, last, parity and route. Of two rows that conflict, the earlier one stays.
pub fn load(text: Str) -> Loaded fails BadFile { range_file.load(text) }
