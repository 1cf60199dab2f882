// Lemmas for adding up a bill by its lines or by its languages.
part of quote

pub proof fn cost_of_only_charge(line: Line, at: Int) {
  require 0 <= at < line.charges.size, line.charges.all_distinct(charge => charge.language)
  claim line.cost_in(line.charges[at].language) == line.charges[at].cost
}

proof fn total_by_language(line: Line, shares: [Share]) {
  require shares.all_distinct(share => share.language)
  require every charge in line.charges {
    any share in shares { share.language == charge.language }
  }

  claim line.total() == shares.sum(share => line.cost_in(share.language))

  sum_by_rows_or_columns(
    line.charges,
    shares,
    (charge, share) => if charge.language == share.language { charge.cost } else { 0 },
    charge => charge.cost,
    share => line.cost_in(share.language),
  )
}
