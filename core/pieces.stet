// Where a rule applies. Its region is a list of pieces, which say what its references are in each
// part.
import ./grid { Area }
import ./references { Reference }

// A rectangle in which the rule's test has the same references. There's one for each of the test's
// slots, and none stands for a lost one.
pub data Piece { area: Area, references: List<Reference?> }
