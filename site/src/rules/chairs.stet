// Musical chairs, which is matching by augmenting paths. The fit and the prices both play it. Seats
// and seekers are numbers, and `wants` has the seats that each seeker would take.

// Which seat a seeker takes, if it could have several. That never changes who ends up seated, but
// it does change where, so network.stet needs both.
pub type Manner = easiest_to_free | first_wanted

// A seat has been tried, since anyone was last seated, if it has the present round.
pub type Chairs {
  pub readonly holders: List<Size?>,
  manner: Manner,
  tried_in: List<Size>,
  round: Size = 1,
}

pub fn Chairs.new(take holders: List<Size?>, manner: Manner = :easiest_to_free) -> Chairs {
  Chairs { tried_in: holders.map(_ => Size(0)), holders, manner }
}

// Takes a seat that's free, or whose holder can move to another. If there's none, nobody moves, and
// every seat that the seeker could reach is left as tried.
pub fn Chairs.seat(edit self, seeker: Size, wants: [List<Size>]) -> Bool {
  is_seated = @move(seeker, wants)
  if is_seated { @round += 1 }
  is_seated
}

pub fn Chairs.was_tried(self, seat: Size) -> Bool { @tried_in[seat] == @round }

fn Chairs.move(edit self, seeker: Size, wants: [List<Size>]) -> Bool {
  if @manner == :easiest_to_free {
    for seat in wants[seeker] {
      if @holders[seat] is some(holder) and (holder != seat or not @vacate(seat, wants)) {
        continue
      }

      @holders[seat] = seeker
      return true
    }
  }

  for seat in wants[seeker] {
    if not @vacate(seat, wants) { continue }
    @holders[seat] = seeker
    return true
  }

  false
}

fn Chairs.vacate(edit self, seat: Size, wants: [List<Size>]) -> Bool {
  if @was_tried(seat) { return false }
  @tried_in[seat] = @round
  @move(@holders[seat] else return true, wants)
}
