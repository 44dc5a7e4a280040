// Works out the most credit that any way of settling a student's duplicates could accept.
import ./awards { Award, is_set }
import ./ways { Way, awarded_with, credit_among, credit_of, is_one_to_one, options_for }
import ./fit { Pairing, best_fit }
import ./prices { Price }
import ./records { Degree }

// For each line, `credits` has its credits in hundredths, and `stakes` has those that an award
// would win it, which are none if it's an elective anyway.
pub data Contest { degree: Degree, credits: List<Int>, stakes: List<Int> }

pub spec fn Contest.knows(self, candidates: [Award]) -> Bool {
  (every stake in @stakes { stake >= 0 }) and every award in candidates {
    every line in award.lines { line < @credits.size }
  }
}

// Whether no way that meets this many requirements is worth more than `credit`.
pub spec fn Contest.is_bound(self, credit: Int, candidates: [Award], met: Int) -> Bool {
  every way: Way {
    if way.is_among(candidates, @degree) and way.fit.size >= met {
      credit_among(way.awarded, @stakes, @stakes.size) <= credit
    }
  }
}

// Returns the most that a way can be worth if it meets as many requirements as `fit`, which is a
// largest fit from these candidates or from more. If that's less than `floor`, it returns the
// floor.
//
// Without sets, requirements and credit never conflict. That's Mendelsohn and Dulmage's theorem: if
// one matching covers some of their courses, and another some of ours, a third covers both. So this
// only has to try each set with and without each course that it has a rival for.
pub fn Contest.most_credit(self, candidates: [Award], fit: [Pairing], floor: Int) -> Int {
  proved require @knows(candidates)
  claim result >= floor and @is_bound(result, candidates, fit.size)

  bound = @credit_bound(candidates)
  if bound <= floor { return floor }

  if not fit.all(pairing => candidates.has(pairing.award)) {
    options = options_for(candidates, @degree)
    refit = best_fit(options, @credits, [])
    if refit.size < fit.size { return floor }

    if refit.size > fit.size { panic("the fit wasn't the largest") }
    return @most_credit(candidates, refit, floor)
  }

  set = candidates.first_where(it => is_set(it.lines) and has_rival(it, candidates))
    else return bound
  reached = max(floor, credit_of(awarded_with(fit, candidates), @stakes))
  if reached >= bound { return reached }
  (granted, denied) =
    (candidates.filter(it => not it.excludes(set)), candidates.filter(it => it != set))
  prove every way: Way {
    if way.is_among(candidates, @degree) {
      way.is_among(granted, @degree) or way.is_among(denied, @degree)
    }
  }

  if_granted = @most_credit(granted, fit, reached)
  if if_granted >= bound { if_granted } else { @most_credit(denied, fit, if_granted) }
}

fn has_rival(award: Award, candidates: [Award]) -> Bool {
  candidates.any(it => it.counts_as == award.counts_as and it != award)
}

// No way is worth more than this, whatever it meets. Each line keeps some of its stake, and pays
// the rest toward an award. No award is paid more than its course's price, and each is made just
// once.
pub fn Contest.credit_bound(self, candidates: [Award]) -> Int {
  proved require @knows(candidates)
  claim @is_bound(result, candidates, 0)

  (prices, shares) = prices.propose(candidates, @stakes)
  if not (are_parts(shares, @stakes) and are_enough(prices, candidates, shares)) {
    panic("the search can't show how much credit could be accepted")
  }

  bound = @stakes.sum() - shares.sum() + prices.sum(it => it.amount)
  prove every way: Way {
    if way.is_among(candidates, @degree) {
      credit_among(way.awarded, @stakes, @stakes.size) <= bound
    }
  } by {
    lines_keep_the_rest(way.awarded, @stakes, shares, @stakes.size)
    each_price_is_paid_once(way.awarded, prices, shares)
  }

  bound
}

fn are_parts(shares: [Int], stakes: [Int]) -> Bool {
  claim result
    == (shares.size == stakes.size and every line, share in shares { 0 <= share <= stakes[line] })

  if shares.size != stakes.size { return false }
  for line, share in shares {
    if share < 0 or share > stakes[line] { return false }
  }

  true
}

fn are_enough(prices: [Price], candidates: [Award], shares: [Int]) -> Bool {
  claim if result { cover(prices, candidates, shares) }

  prices.all(it => it.amount >= 0) and candidates.all(award => {
    paid = credit_of([award], shares)
    prices.any(it => it.code == award.counts_as and paid <= it.amount)
  })
}

spec fn cover(prices: [Price], candidates: [Award], shares: [Int]) -> Bool {
  (every price in prices { price.amount >= 0 }) and every award in candidates {
    any price in prices {
      price.code == award.counts_as and credit_among([award], shares, shares.size) <= price.amount
    }
  }
}

proof fn lines_keep_the_rest(awarded: [Award], stakes: [Int], shares: [Int], count: Size) {
  require are_parts(shares, stakes) and count <= stakes.size
  claim credit_among(awarded, stakes, count)
    <= stakes[..count].sum() - shares[..count].sum() + credit_among(awarded, shares, count)

  if count > 0 { lines_keep_the_rest(awarded, stakes, shares, count - 1) }
}

// Takes away the last price, and the one award that it may be for.
proof fn each_price_is_paid_once(awarded: [Award], prices: [Price], shares: [Int]) {
  require is_one_to_one(awarded) and cover(prices, awarded, shares)
  require every share in shares { share >= 0 }
  claim credit_among(awarded, shares, shares.size) <= prices.sum(it => it.amount)

  if prices.last() is some(last) {
    spec others = prices[..prices.size - 1]
    if awarded.first_where(
      it => it.counts_as == last.code and credit_among([it], shares, shares.size) <= last.amount
    ) is some(award) {
      spec rest = awarded.filter(it => it != award)
      each_price_is_paid_once(rest, others, shares)
      one_award_adds_its_own(awarded, rest, award, shares, shares.size)
    } else {
      each_price_is_paid_once(awarded, others, shares)
    }
  }
}

proof fn one_award_adds_its_own(
  awarded: [Award],
  rest: [Award],
  award: Award,
  shares: [Int],
  count: Size,
) {
  require count <= shares.size and every share in shares { share >= 0 }
  require every it in awarded { it == award or rest.has(it) }
  claim credit_among(awarded, shares, count)
    <= credit_among(rest, shares, count) + credit_among([award], shares, count)

  if count > 0 {
    one_award_adds_its_own(awarded, rest, award, shares, count - 1)
  }
}
