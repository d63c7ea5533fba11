// Which conversations are most worth having.
import ./outlook { Outlook }
import ./weekly { Weekly }

// A grower who could supply more. `offered` has only their unsigned crates in the remaining weeks.
pub data Prospect { id: Text, offered: Weekly }

pub data Ranked { prospect: Prospect, credit: Int }

// The offered crates that would arrive when they aren't needed.
pub fn Ranked.surplus(self) -> Int { @prospect.offered.total() - @credit }

// Puts the most credit first, and of equals, the one with less surplus. Any that still tie stay in
// the order that they were given.
pub fn rank(outlook: Outlook, prospects: [Prospect]) -> List<Ranked> {
  claim is_permutation(result.map(ranked => ranked.prospect), prospects)
  claim every ranked in result { ranked.credit == outlook.credit(ranked.prospect.offered) }
  claim every i in 1..result.size { result[i - 1].credit >= result[i].credit }

  // With equal credit, the smaller offer has less surplus.
  claim every i in 1..result.size {
    result[i - 1].credit > result[i].credit
      or result[i - 1].prospect.offered.total() <= result[i].prospect.offered.total()
  }

  var ranking =
    prospects.map(prospect => Ranked { prospect, credit: outlook.credit(prospect.offered) })
  ranking.sort_by(ranked => (-ranked.credit, ranked.surplus()))
  ranking
}

// `picks` are in order, and each has the credit that's left to it after the earlier ones. `rest` is
// the outlook once they've all signed.
pub data Shortlist { picks: List<Ranked>, rest: Outlook }

// The top two of a ranking may be offering the same weeks. So this takes the best, ranks the others
// again as if that one had signed, and goes on while anyone can help. The list is short, though not
// always the shortest there is.
pub fn shortlist(outlook: Outlook, prospects: [Prospect]) -> Shortlist {
  var picks = List<Ranked>(), rest = copy outlook, waiting: List<Prospect> = copy prospects
  loop {
    ranking = rank(rest, waiting)
    best = ranking.first() else break
    if best.credit == 0 { break }
    rest = rest.after_signing(best.prospect.offered)
    waiting.retain(prospect => prospect.id != best.prospect.id)
    picks.push(best)
  }

  Shortlist { picks, rest }
}
