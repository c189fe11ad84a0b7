// Which blocks give up facings, when a shelf lacks width or is too heavy.
import ./products { Product }
import ./room { Facing, Room }
import ./supply

// What a block could give up, and how much of that has been taken.
pub data Offer {
  place: Size,
  donor: Product,
  stock: Int,       // the donor's packages, in all of its blocks
  per_facing: Int,  // the packages in one facing of this block
  spare: Int,       // the facings that it could give
  taken: Size = 0,  // the facings that it has given
}

fn Offer.facing(self) -> Facing { Facing(@donor, @per_facing) }

// Orders the offers by how long the donor would last past its refill if it gave one more facing. At
// a tie, a member deal is the last to give. An offer that's used up comes below all the others.
fn Offer.comfort(self) -> (Bool, Int, Bool) {
  claim result.0 == (@taken < @spare)

  if @taken >= @spare { return (false, 0, false) }

  tenths = supply.supply(@donor, @stock - (@taken + 1) * @per_facing).tenths else Int.max_value()
  (true, tenths - @donor.refill_days * 10, not @donor.is_member_deal())
}

// Takes facings from the offers until a shelf's room is no longer exceeded. Returns false if they
// don't have enough.
pub fn collect(edit offers: List<Offer>, room: Room) -> Bool {
  proved require every offer in offers { offer.taken == 0 and offer.spare >= 0 }
  claim only_taken_differs(old offers, offers)
  claim if result {
    room.width + width_given(offers) >= 0 and room.grams + grams_given(offers) >= 0
  }

  var at_best = room
  for offer in offers {
    at_best = at_best.after_removing(offer.facing(), offer.spare)
  }

  prove at_best.width == room.width + width_offered(offers)
  prove at_best.grams == room.grams + grams_offered(offers)
  if at_best.is_exceeded() { return false }

  var left = room, givers = List<Size>()
  while left.is_exceeded() {
    invariant only_taken_differs(old offers, offers)
    invariant left.width == room.width + width_given(offers)
    invariant left.grams == room.grams + grams_given(offers)

    proof some_are_left(old offers, offers)
    prove any offer in offers { offer.taken < offer.spare }
    best = offers.find_max_by(offer => offer.comfort()) else panic("the offers have enough")
    prove offers[best].taken < offers[best].spare
    offers[best].taken += 1
    givers.push(best)
    left = left.after_removing(offers[best].facing(), 1)
  }

  // A large facing that was taken late can make a small one that was taken earlier unnecessary.
  // The last to give had the least to spare, so it's the first to get one back.
  for _, giver in reverse givers {
    edit offer = offers[giver]
    if not left.after_adding(offer.facing(), 1).is_exceeded() {
      offer.taken -= 1
      left = left.after_adding(offer.facing(), 1)
    }
  }

  true
}

spec fn only_taken_differs(before: [Offer], after: [Offer]) -> Bool {
  after.size == before.size and every i in 0..after.size {
    after[i] == Offer { ..before[i], taken: after[i].taken }
      and 0 <= after[i].taken <= after[i].spare
  }
}

pub spec fn width_given(offers: [Offer]) -> Int {
  offers.sum(offer => offer.taken * offer.donor.width)
}

pub spec fn grams_given(offers: [Offer]) -> Int {
  offers.sum(offer => offer.taken * (offer.per_facing * offer.donor.grams))
}

spec fn width_offered(offers: [Offer]) -> Int {
  offers.sum(offer => offer.spare * offer.donor.width)
}

spec fn grams_offered(offers: [Offer]) -> Int {
  offers.sum(offer => offer.spare * (offer.per_facing * offer.donor.grams))
}

// Until all that was offered has been given, some offer has more.
proof fn some_are_left(first: [Offer], now: [Offer]) {
  require only_taken_differs(first, now)
  claim if every offer in now { offer.taken == offer.spare } {
    width_given(now) == width_offered(first) and grams_given(now) == grams_offered(first)
  }

  if now.size > 0 { some_are_left(first[..first.size - 1], now[..now.size - 1]) }
}
