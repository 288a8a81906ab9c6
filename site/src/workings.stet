// How an estimate was worked out, grade by grade.
import locale
import ../../share/grades { Grade }
import ../../share/loads { GradeShare, Offer }
import ./figures { percent, rupiah }
import ./grade_mark { GradeMark }

pub view Workings(offer: Offer) {
  <details>
    <summary aria-label="How this was worked out for {offer.buyer}">
      "How this was worked out"
    </summary>
    <ul class="list workings">
      for share in offer.by_grade {
        <li>
          <GradeMark grade={share.grade}/>
          <div>
            <span>
              "{share.log_count.with_noun("log", "logs")}, listed at {rupiah(share.estimate.listed)}"
            </span>
            <small>{habit(share)}</small>
          </div>
          <strong class="number">{rupiah(share.estimate.probable)}</strong>
        </li>
      }
    </ul>
    <a class="button small" href="/sales/new?buyer={offer.buyer_id}">
      "Record a sale to {offer.buyer}"
    </a>
  </details>
}

fn habit(share: GradeShare) -> Text {
  (record, total) = (share.record, share.record.total())
  given = Grade.all.filter(theirs => record.called(theirs) > 0)
  shares = given.map(theirs => "{percent(record.called(theirs), total)} as {theirs.letter}")
  "Of {total} like this, they graded {locale.list(shares)}."
}
