// How a half-entered sale is kept on the device. The rest of the page has only picks.
//
// A pick is stored in two halves, a Verdict and a Press, since that's how growers' devices already
// have it, and a form only comes back if the types of its edited parts haven't changed. That
// includes each row's module, which is why this file is a part. Adding a field to Entry is safe.
part of new_sale_screen

import time
import ../../share/grades { HistoryPoint }
import ../../share/prices { Amount }
import ../../src/sales { Verdict }
import ../../src/selling { Sighting }
import ./sale_picks { Pick, Picks }

data Entry {
  buyer_id: Text,
  day: time.Date,
  paid: Amount?,
  verdicts: List<Verdict>,
  presses: List<Press>,

  // A form whose picks have all been cleared is still edited, and so keeps its day.
  has_picked: Bool,
}

data Press { key number: Int, grades_seen: HistoryPoint }

fn picks_in(draft: Draft<Entry>) -> Picks {
  joined(draft.verdicts.filter_map(it => it.value()), draft.presses.filter_map(it => it.value()))
}

fn Entry.picks(self) -> Picks { joined(@verdicts, @presses) }

fn joined(verdicts: [Verdict], presses: [Press]) -> Picks {
  points = Map.of(presses, press => (press.number, press.grades_seen))
  Map.of(verdicts, verdict => {
    // The oldest drafts have no presses, so they may be from as early as a log's first grade.
    point = points.get(verdict.number) else 1
    seen = Sighting { measures: verdict.measures, latest: verdict.ours, point }
    (verdict.number, Pick { seen, theirs: verdict.theirs })
  })
}

fn set_pick(edit draft: Draft<Entry>, number: Int, pick: Pick?) {
  draft.has_picked.set(true)
  draft.verdicts.retain(it => it.number.value() != number)
  draft.presses.retain(it => it.number.value() != number)
  Pick { seen, theirs } = pick else return
  verdict = Verdict { number, measures: seen.measures, ours: seen.latest, theirs }
  draft.verdicts.push(Draft.of(verdict))
  draft.presses.push(Draft.of(Press { number, grades_seen: seen.point }))
}
