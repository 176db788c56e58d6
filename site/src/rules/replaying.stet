// A journey played again from its picks, which is how a save or a link is read.
import ./desert { Desert }
import ./journey { Journey, Offer }

// Plays a journey from the start, where each number is a position among the offers of its turn.
pub fn replay(desert: Desert, picks: [Int]) -> Journey? {
  claim identical(result, replayed(desert, picks))

  var trip = Journey(desert)
  for at, pick in picks {
    invariant identical(replayed(desert, picks[..at]), some(trip))

    proof stays_refused(desert, picks, at + 1)
    offers = trip.offers()
    trip.choose(try offers.get(pick)) catch _ { return none }
  }

  trip
}

// `replay`, in the form that an induction needs: the last pick, after all the others.
pub spec fn replayed(desert: Desert, picks: [Int]) -> Journey? {
  pick = picks.last() else return Journey(desert)
  before = try replayed(desert, picks[..picks.size - 1])
  before.after(try before.offers().get(pick))
}

proof fn stays_refused(desert: Desert, picks: [Int], count: Int) {
  require 0 <= count <= picks.size
  claim if replayed(desert, picks[..count]) is none { replayed(desert, picks) is none }

  if count < picks.size { stays_refused(desert, picks[..picks.size - 1], count) }
}

// A new journey comes back the same from its picks, and no choice changes that. So every one does.
pub proof fn comes_back_the_same(desert: Desert, before: Journey, offer: Offer) {
  claim identical(replayed(desert, Journey(desert).picks()), some(Journey(desert)))
  claim if identical(replayed(desert, before.picks()), some(before))
      and before.after(offer) is some(next) {
    identical(replayed(desert, next.picks()), some(next))
  }
}
