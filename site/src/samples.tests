// Families for the tests that take generated inputs.
import ./families { Family, the_four }

pub fn sample_family(pick: u32) -> Family { the_four[pick % 4] }
