// What a receipt says of each log in a sale.
import ./grades { Grade }
import ./timber { Measures }

// What something comes to on the buyer's price list, by our grades and by theirs.
pub data Worth { by_ours: Int, by_theirs: Int }

// What the buyer's grading gained for the grower, which is negative if it cost them.
pub fn Worth.change(self) -> Int { @by_theirs - @by_ours }

// `worth` is none if the buyer's list had no price for this size on the day, or the sale is
// canceled.
pub data Line { key number: Int, measures: Measures, ours: Grade, theirs: Grade, worth: Worth? }
