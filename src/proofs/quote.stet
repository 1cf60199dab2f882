// Lemmas for adding up a bill by its lines or by its languages.
part of quote

proof fn sum_of_one<T: Exact>(xs: [T], at: Int, f: fn(T) -> Int) {
  require 0 <= at < xs.size, every i in 0..xs.size { i == at or f(xs[i]) == 0 }
  claim xs.sum(f) == f(xs[at])
}

pub proof fn cost_of_only_charge(line: Line, at: Int) {
  require 0 <= at < line.charges.size, line.charges.all_distinct(charge => charge.language)
  claim line.cost_in(line.charges[at].language) == line.charges[at].cost

  language = line.charges[at].language
  sum_of_one(line.charges, at, charge => if charge.language == language { charge.cost } else { 0 })
}

proof fn total_by_language(line: Line, shares: [Share]) {
  require shares.all_distinct(share => share.language)
  require every charge in line.charges {
    any share in shares { share.language == charge.language }
  }

  claim line.total() == shares.sum(share => line.cost_in(share.language))

  prove every charge in line.charges {
    charge.cost
      == shares.sum(share => if charge.language == share.language { charge.cost } else { 0 })
  } by {
    at = shares.find_where(share => share.language == charge.language) else 0
    sum_of_one(shares, at, share => if charge.language == share.language { charge.cost } else { 0 })
  }

  sum_by_rows_or_columns(
    line.charges,
    shares,
    (charge, share) => if charge.language == share.language { charge.cost } else { 0 },
    charge => charge.cost,
    share => line.cost_in(share.language),
  )
}
