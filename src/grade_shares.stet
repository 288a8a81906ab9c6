// The workings of an estimate: what the logs of each grade add to it.
import ../share/grades { Grade }
import ../share/loads { Estimate, GradeShare, Piece }
import ../share/pattern { Pattern }
import ../share/prices { PriceList }
import ./estimate { can_estimate, expected_for, is_outlook_for, outlook, promised_for }

pub fn split_by_grade(load: [Piece], pattern: Pattern, prices: PriceList) -> List<GradeShare> {
  proved require can_estimate(load, pattern, prices)
  claim every whole: Estimate {
    if is_outlook_for(:estimate(whole), load, pattern, prices) {
      are_workings(result, whole, load, pattern, prices)
    }
  }

  var shares = List<GradeShare>()
  for done, grade in Grade.all {
    invariant shares.sum(share => share.estimate.listed)
      == sum_above(load, done, it => promised_for(it, prices))
    invariant shares.sum(share => share.estimate.probable)
      == sum_above(load, done, it => expected_for(it, pattern, prices))
    invariant shares.sum(share => share.log_count) == sum_above(load, done, _ => 1)
    invariant are_best_first(shares)
    invariant every share in shares {
      Int(share.grade) < done and is_share_of(share, load, pattern, prices)
    }

    proof adds_grade(load, grade, it => promised_for(it, prices))
    proof adds_grade(load, grade, it => expected_for(it, pattern, prices))
    proof adds_grade(load, grade, _ => 1)

    pieces = load.filter(piece => piece.grade == grade)
    if pieces.is_empty() { continue }
    :estimate(estimate) = outlook(pieces, pattern, prices) else never
    shares.push(GradeShare {
      grade,
      log_count: pieces.size,
      record: pattern.counts(grade),
      estimate,
    })
  }

  shares
}

// ## What the claims compare with

// Each share is the estimate for the load's logs of one grade, and together they make the whole.
pub spec fn are_workings(
  shares: [GradeShare],
  whole: Estimate,
  load: [Piece],
  pattern: Pattern,
  prices: PriceList?,
) -> Bool {
  shares.sum(share => share.estimate.listed) == whole.listed
    and shares.sum(share => share.estimate.probable) == whole.probable
    and shares.sum(share => share.log_count) == load.size
    and are_best_first(shares)
    and every share in shares { is_share_of(share, load, pattern, prices) }
}

spec fn are_best_first(shares: [GradeShare]) -> Bool {
  every i in 1..shares.size { Int(shares[i - 1].grade) < Int(shares[i].grade) }
}

spec fn is_share_of(
  share: GradeShare,
  load: [Piece],
  pattern: Pattern,
  prices: PriceList?,
) -> Bool {
  pieces = load.filter(piece => piece.grade == share.grade)
  share.log_count == pieces.size > 0
    and share.record == pattern.counts(share.grade)
    and is_outlook_for(:estimate(share.estimate), pieces, pattern, prices)
}

// The sum over the logs of the best `count` grades.
spec fn sum_above(load: [Piece], count: Int, amount: fn(Piece) -> Int) -> Int {
  load.sum(piece => if Int(piece.grade) < count { amount(piece) } else { 0 })
}

proof fn adds_grade(load: [Piece], grade: Grade, amount: fn(Piece) -> Int) {
  claim sum_above(load, Int(grade) + 1, amount)
    == sum_above(load, Int(grade), amount) + load.filter(piece => piece.grade == grade).sum(amount)

  if load.size > 0 { adds_grade(load[..load.size - 1], grade, amount) }
}
