// Puts a price on each of our courses, to show how much credit has to be turned away for want of
// it. Nothing here is proved, so most_credit.stet checks each answer.
//
// Courses and sets are seated from the highest bid down. One that finds no seat sets the price of
// all the seats that it tried. Nobody bids with a line that several share, so the prices are only
// sure to be exact if no set has a rival.
import ./awards { Award, Lines }
import ./chairs { Chairs }

pub data Price { code: Text, amount: Int = 0 }

// A course or a set, and the positions of the prices that it wants. It bids the stakes of the lines
// that no other bidder has.
data Bidder { lines: Lines, wants: List<Size> = [], bid: Int = 0 }

// Returns the prices, and how much of each line's stake goes to pay them.
pub fn propose(candidates: [Award], stakes: [Int]) -> (List<Price>, List<Int>) {
  var (bidders, prices) = bidders_for(candidates)
  var sharers = List.filled(stakes.size, 0)
  for bidder in bidders {
    for line in bidder.lines { sharers[line] += 1 }
  }

  for edit bidder in bidders {
    bidder.bid = bidder.lines.sum(line => if sharers[line] == 1 { stakes[line] } else { 0 })
  }

  bidders.sort_by(it => -it.bid)
  hold_auction(bidders, edit prices)

  // Each line pays all that it can without raising a price. Those that were bid with go first.
  var shares = copy stakes
  var dues =
    bidders.map(it => it.wants.map(seat => prices[seat].amount).min() else panic("it wants one"))
  for line in List.filled_by(stakes.size, line => Size(line)).sorted_by(line => sharers[line]) {
    for at, bidder in bidders {
      if bidder.lines.has(line) { shares[line] = min(shares[line], dues[at]) }
    }

    for at, bidder in bidders {
      if bidder.lines.has(line) { dues[at] -= shares[line] }
    }
  }

  (prices, shares)
}

fn bidders_for(candidates: [Award]) -> (List<Bidder>, List<Price>) {
  var bidders = List<Bidder>(), prices = List<Price>()
  for award in candidates {
    seat = prices.find_where(it => it.code == award.counts_as) else prices.size
    if seat == prices.size { prices.push(Price { code: award.counts_as }) }
    at = bidders.find_last_where(it => it.lines == award.lines) else bidders.size
    if at == bidders.size { bidders.push(Bidder { lines: award.lines }) }
    bidders[at].wants.push(seat)
  }

  (bidders, prices)
}

fn hold_auction(bidders: [Bidder], edit prices: List<Price>) {
  wants = bidders.map(it => it.wants)
  var chairs = Chairs(List.filled(prices.size, none))
  for at, bidder in bidders {
    if chairs.seat(at, wants) {
      // It would pay all of its bid for its only choice, which leaves more for shared lines to pay.
      if bidder.wants is [only] { prices[only].amount = bidder.bid }
      continue
    }

    for seat, edit price in prices {
      if chairs.was_tried(seat) { price.amount = max(price.amount, bidder.bid) }
    }
  }
}
