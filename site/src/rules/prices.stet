// Puts a price on each of our courses, which is the most credit that's turned away for want of it.
// Nothing here is proved, so most_credit.stet checks each answer.
//
// Courses and sets are seated from the most credits down, as in search.stet. One that finds no seat
// sets the price of all the seats that it tried. A line that several share is taken to be accepted
// anyway, so the prices are only sure to be exact if no set has a rival.
import ./awards { Award, is_covered }

pub data Price { code: Text, amount: Int = 0 }

// `lines` are those that no other bidder has. `wants` and `holders` are positions in the lists.
data Bidder { lines: List<Size>, bid: Int, wants: List<Size> = [] }
type Auction { bidders: List<Bidder> = [], prices: List<Price> = [], holders: List<Size?> = [] }

// Returns the prices, and how much of each line's stake goes to pay them.
pub fn propose(awards: [Award], stakes: [Int]) -> (List<Price>, List<Int>) {
  var auction = Auction(awards, stakes)

  // A seat that couldn't be freed for one bidder can't be for any, so it stays tried.
  var is_priced = List.filled(auction.prices.size, false)
  for at in 0..auction.bidders.size {
    var tried = copy is_priced
    if auction.seat(at, edit tried) { continue }
    for seat, was_tried in tried {
      if was_tried and not is_priced[seat] { auction.prices[seat].amount = auction.bidders[at].bid }
    }

    is_priced = tried
  }

  // A line that no award would cover keeps nothing.
  var shares =
    List.filled_by(stakes.size, line => if is_covered(line, awards) { 0 } else { stakes[line] })
  for bidder in auction.bidders {
    var due = bidder.wants.map(seat => auction.prices[seat].amount).min() else panic("it wants one")
    for line in bidder.lines {
      shares[line] = min(due, stakes[line])
      due -= shares[line]
    }
  }

  (take auction.prices, shares)
}

fn Auction.new(awards: [Award], stakes: [Int]) -> Auction {
  var firsts = List<Award>(), sharers = List.filled(stakes.size, 0)
  for award in awards {
    if firsts.any(it => it.has_courses_of(award)) { continue }
    firsts.push(award)
    for line in award.courses() { sharers[line] += 1 }
  }

  var auction = Auction {}
  for first in firsts {
    lines = first.courses().filter(line => sharers[line] == 1)
    var bidder = Bidder { lines, bid: lines.sum(line => stakes[line]) }
    for award in awards {
      if award.has_courses_of(first) { bidder.wants.push(auction.seat_for(award.counts_as)) }
    }

    auction.bidders.push(bidder)
  }

  auction.bidders.sort_by(it => -it.bid)
  auction
}

fn Auction.seat_for(edit self, code: Str) -> Size {
  if @prices.find_where(it => it.code == code) is some(seat) { return seat }
  @prices.push(Price { code })
  @holders.push(none)
  @prices.size - 1
}

fn Auction.seat(edit self, bidder: Size, edit tried: List<Bool>) -> Bool {
  for choice in 0..@bidders[bidder].wants.size {
    seat = @bidders[bidder].wants[choice]
    if tried[seat] { continue }
    tried[seat] = true
    if @holders[seat] is some(holder) and not @seat(holder, edit tried) { continue }
    @holders[seat] = bidder
    return true
  }

  false
}
