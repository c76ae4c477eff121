// Ranges of the numbers that runs of digits spell.

// Both bounds are included.
pub data Range { least: Int, greatest: Int }

pub fn Range.has(self, number: i128) -> Bool { @least <= number <= @greatest }
