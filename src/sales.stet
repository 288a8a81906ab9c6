// The shape in which the forms that record and correct a sale keep its logs on a grower's device.
//
// A half-entered form only comes back if its rows still have the same type, which it knows by its
// fields, its name and this file's path. So change none of those, and don't move this to share/.
// upgrade.tests has stored forms that check it.
import ../share/grades { Grade }
import ../share/prices { Amount }
import ../share/receipt_lines { Line }
import ../share/timber { Measures }

pub data Verdict {
  key number: Int,
  measures: Measures,
  ours: Grade,  // Our grade in the sale, or the log's latest while there's no sale yet.
  theirs: Grade,
  regraded_to: Grade? = none,  // Nothing sets or reads this, but stored forms have it.
}

// The parts of a sale that its grower can change. For any other mistake, they cancel it.
pub data Correction { verdicts: List<Verdict>, paid: Amount? }

// The form begins from this, and the server checks that the saved sale still gives the same.
pub fn Correction.new(lines: [Line], paid: Amount?) -> Correction {
  verdicts = lines.map(it => {
    Verdict { number: it.number, measures: it.measures, ours: it.ours, theirs: it.theirs }
  })

  Correction { verdicts, paid }
}
