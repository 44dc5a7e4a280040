// Musical chairs, which is matching by augmenting paths. The fit and the prices both play it. Seats
// and seekers are numbers, and `wants` has the seats that each seeker would take.

// A seat has been tried, since anyone was last seated, if it has at least the present round.
pub type Chairs { pub readonly holders: List<Size?>, tried_in: List<Size>, round: Size = 1 }

pub fn Chairs.new(take holders: List<Size?>) -> Chairs {
  Chairs { tried_in: List.filled(holders.size, 0), holders }
}

// Takes a seat that's free, or whose holder can move to another. If there's none, nobody moves, and
// every seat that the seeker could reach is left as tried.
pub fn Chairs.seat(edit self, seeker: Size, wants: [List<Size>]) -> Bool {
  is_seated = @move(seeker, wants)
  if is_seated { @round += 1 }
  is_seated
}

// The same, but each seeker takes the first seat that it can get, however many have to move. That
// never changes who is seated, but it does change where, and network.stet needs both orders. This
// isn't a flag for `move`, which runs millions of times in a trial and was slower for having one.
pub fn Chairs.seat_in_order(edit self, seeker: Size, wants: [List<Size>]) {
  if @move_in_order(seeker, wants) { @round += 1 }
}

// Takes a seat out of the game. Each round fills a seat, so this counts as tried in all of them.
pub fn Chairs.remove(edit self, seat: Size) {
  @holders[seat] = seat
  @tried_in[seat] = @holders.size + 1
}

pub fn Chairs.was_tried(self, seat: Size) -> Bool { @tried_in[seat] >= @round }

fn Chairs.move(edit self, seeker: Size, wants: [List<Size>]) -> Bool {
  // The seats that are easiest to free come first.
  for seat in wants[seeker] {
    if @holders[seat] is some(holder) and (holder != seat or not @vacate(seat, wants)) { continue }
    @holders[seat] = seeker
    return true
  }

  for seat in wants[seeker] {
    if not @vacate(seat, wants) { continue }
    @holders[seat] = seeker
    return true
  }

  false
}

fn Chairs.vacate(edit self, seat: Size, wants: [List<Size>]) -> Bool {
  if @was_tried(seat) { return false }
  @tried_in[seat] = @round
  @move(@holders[seat] else return true, wants)
}

fn Chairs.move_in_order(edit self, seeker: Size, wants: [List<Size>]) -> Bool {
  for seat in wants[seeker] {
    if @was_tried(seat) { continue }
    @tried_in[seat] = @round
    if @holders[seat] is some(holder) and not @move_in_order(holder, wants) { continue }
    @holders[seat] = seeker
    return true
  }

  false
}
