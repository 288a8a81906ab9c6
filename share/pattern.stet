// What has been learned about one buyer: how often they've moved logs from each grade to each
// other.
import ./grades { Grade, Shift }

// With fewer past logs than this, one more sale could change the picture a great deal.
pub const enough_logs = 10

// Of the logs that had one of the cooperative's grades, how many the buyer called A, B, C and D.
pub data Counts { a: Size = 0, b: Size = 0, c: Size = 0, d: Size = 0 }

pub fn Counts.called(self, theirs: Grade) -> Size {
  match theirs {
    :a => @a
    :b => @b
    :c => @c
    :d => @d
  }
}

pub fn Counts.total(self) -> Int { @a + @b + @c + @d }

// Each field is one of the cooperative's grades.
pub data Pattern {
  a: Counts = Counts {},
  b: Counts = Counts {},
  c: Counts = Counts {},
  d: Counts = Counts {},
}

pub fn Pattern.counts(self, ours: Grade) -> Counts {
  match ours {
    :a => @a
    :b => @b
    :c => @c
    :d => @d
  }
}

pub fn Pattern.has_bought(self, ours: Grade) -> Bool { @counts(ours).total() > 0 }

pub fn Pattern.total(self) -> Int { Grade.all.sum(ours => @counts(ours).total()) }

// How many logs the buyer has moved in one direction.
pub fn Pattern.moved(self, shift: Shift) -> Int {
  Grade.all.sum(ours => {
    reached = Grade.all.filter(theirs => grades.shift(ours, theirs) == shift)
    reached.sum(theirs => Int(@counts(ours).called(theirs)))
  })
}

test "each log counts as moved up, kept or moved down" {
  pattern = Pattern { a: Counts { a: 1, d: 2 }, c: Counts { b: 4, c: 8, d: 16 } }
  expect Shift.all.map(shift => pattern.moved(shift)) == [4, 9, 18] and pattern.total() == 31
}
