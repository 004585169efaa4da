// How the search for a suggestion divides up the plans. Pairs are known by their places in its
// list.
import ./simplex { noise }

// The plans that give each pair from its fewest days to its most.
pub data Branch { fewest: List<Int>, most: List<Int> }

pub fn whole_days(days: F64) -> Int {
  (days + noise).floor().to_int() else panic("days are finite")
}

// Splits at the pair that loses most of a day by being rounded down. If all the days are the fewest
// that the branch allows, it has nothing better to find. The last half is tried first.
pub fn Branch.halves(self, days: [F64], is_strict: Bool) -> List<Branch> {
  open = List.filled_by(days.size, at => at).filter(at => days[at] > F64(@fewest[at]) + noise)

  // A strict limit flatters a pair that may not sail at all, so that's settled first.
  if is_strict and open.filter(at => @fewest[at] == 0).max_by(at => days[at]) is some(unsure) {
    (idle, sailing) = @split(unsure, 1)
    return [idle, sailing]
  }

  pair = open.max_by(at => days[at] - F64(whole_days(days[at]))) else return []
  (under, over) = @split(pair, whole_days((days[pair] - noise).ceil()))

  // Fewer days soon give a plan that finishes, which rules out the rest.
  [over, under]
}

// The plans in which a pair has fewer days than `line`, and the others.
fn Branch.split(self, at: Int, line: Int) -> (Branch, Branch) {
  var (under, over) = (self, self)
  under.most[at] = line - 1
  over.fewest[at] = line
  (under, over)
}
