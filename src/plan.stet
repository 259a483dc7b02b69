// A plan, and the rules that every plan obeys. A planner can only change one through this module,
// so its choices can be poor but never against the rules.
import time { Date }
import ./billing { Payment }
import ./ledger { Ledger }
import ./listing { Episode, Offer }
import ./names { Name }
import ./numbering { Code, Place }

// A show that the household wants to see, with the episodes that come after its place.
pub data Wish {
  title: Name,
  is_favorite: Bool,
  place: Place,
  episodes: List<Episode>,
  put_off_until: Date? = none,  // a day that's still to come
}

// The first day, from this one on, when the wish isn't put off.
pub fn Wish.first_day_from(self, day: Date) -> Date { max(day, @put_off_until else day) }

pub fn Wish.place_before(self, index: Size) -> Place {
  if index == 0 { @place } else { :after(@episodes[index - 1].code) }
}

// Whether there's an episode at this index, with none missing from the list just before it.
pub fn Wish.continues_at(self, index: Size) -> Bool {
  index < @episodes.size and @place_before(index).leads_to(@episodes[index].code)
}

// When and where one episode is to be watched.
pub data Sitting { day: Date, service: Name }

// The plan for one wish. `sittings[i]` is for `wish.episodes[i]`, and later ones aren't planned.
pub type Track { pub readonly wish: Frozen<Wish>, pub readonly sittings: List<Sitting> }
  claim @sittings.size <= @wish.episodes.size
  // Episodes are planned in order, from the household's place, and none is skipped.
  claim if @sittings.size > 0 { is_next_from(@wish.place, @wish.episodes[0].code) }
  claim every i in 1..@sittings.size {
    are_consecutive(@wish.episodes[i - 1].code, @wish.episodes[i].code)
      and @sittings[i - 1].day <= @sittings[i].day
  }
  // Each is planned on a service that has released it, and that it hasn't left.
  claim every i, sitting in @sittings { is_on_offer(@wish.episodes[i], sitting) }
  // None is planned before the day that the show is put off until.
  claim if @wish.put_off_until is some(day) {
    every sitting in @sittings { day <= sitting.day }
  }

spec fn is_next_from(place: Place, code: Code) -> Bool {
  match place {
    :before(next) => code == next
    :after(last) => are_consecutive(last, code)
  }
}

spec fn are_consecutive(a: Code, b: Code) -> Bool {
  (b.season == a.season and b.episode == a.episode + 1)
    or (b.season == a.season + 1 and b.episode == 1)
}

spec fn is_on_offer(episode: Episode, sitting: Sitting) -> Bool {
  any offer in episode.offers {
    offer.service == sitting.service
      and offer.first <= sitting.day
      and (if offer.last is some(last) { sitting.day <= last } else { true })
  }
}

pub fn Track.next_episode(self) -> read Episode? {
  if not @wish.continues_at(@sittings.size) { return none }
  @wish.episodes[@sittings.size]
}

// The offers of the next episode, if the earlier ones are planned by this day and it isn't put off.
pub fn Track.offers_by(self, day: Date) -> [Offer] {
  if @wish.put_off_until is some(first) and day < first { return [] }
  if @sittings.last() is some(previous) and day < previous.day { return [] }
  episode = @next_episode() else return []
  episode.offers
}

pub spec fn Track.can_watch(self, offer: Offer, day: Date) -> Bool {
  @offers_by(day).has(offer) and offer.is_open(day)
}

fn Track.book(edit self, offer: Offer, day: Date) {
  proved require @can_watch(offer, day)
  claim @sittings == old @sittings + [Sitting { day, service: offer.service }]

  @sittings.push(Sitting { day, service: offer.service })
}

pub type Plan { pub readonly ledger: Ledger, pub readonly tracks: List<Track> }
  // Each episode is planned on a day when its service is paid for.
  claim every track in @tracks {
    every sitting in track.sittings { @ledger.covers(sitting.service, sitting.day) }
  }
  // It's only planned on another service if no pinned one has it that day.
  claim every track in @tracks {
    every i, sitting in track.sittings {
      @ledger.is_pinned_on(sitting.service, sitting.day)
        or not is_on_a_pin(track.wish.episodes[i], sitting.day, @ledger)
    }
  }

spec fn is_on_a_pin(episode: Episode, day: Date, ledger: Ledger) -> Bool {
  any offer in episode.offers {
    offer.is_open(day) and ledger.is_pinned_on(offer.service, day)
  }
}

// Every month that's planned to be paid for has an episode that no pinned service has on its day.
pub proof fn pins_replace_no_month(plan: Plan) {
  require plan.wastes_nothing()
  claim every payment in plan.ledger.planned {
    any track in plan.tracks {
      any i, sitting in track.sittings {
        payment.covers(sitting.service, sitting.day)
          and not is_on_a_pin(track.wish.episodes[i], sitting.day, plan.ledger)
      }
    }
  }
}

// An episode is planned on the payment's service, on one of its days.
pub spec fn Plan.uses(self, payment: Payment) -> Bool {
  any track in @tracks {
    any sitting in track.sittings {
      sitting.service == payment.service and payment.first <= sitting.day <= payment.last
    }
  }
}

pub fn Plan.is_using(self, payment: Payment) -> Bool {
  claim result == @uses(payment)

  @tracks.any(track => track.sittings.any(each => payment.covers(each.service, each.day)))
}

pub spec fn Plan.wastes(self, payment: Payment) -> Bool {
  @ledger.planned.has(payment) and not @uses(payment)
}

pub spec fn Plan.wastes_no_more(self, than: Plan) -> Bool {
  every payment: Payment {
    if @wastes(payment) { than.wastes(payment) }
  }
}

pub spec fn Plan.wastes_nothing(self) -> Bool {
  every payment in @ledger.planned { @uses(payment) }
}

pub fn Plan.new(take ledger: Ledger, wishes: [Frozen<Wish>]) -> Plan {
  Plan { ledger, tracks: wishes.map(wish => Track { wish, sittings: [] }) }
}

// The same episodes on the same days, if these other payments cover them all.
pub fn Plan.with_ledger(self, take ledger: Ledger) -> Plan? {
  proved require ledger.paid == @ledger.paid and ledger.pinned == @ledger.pinned
  claim if result is some(other) { other.tracks == @tracks and other.ledger == ledger }

  is_covered = @tracks.all(
    track => track.sittings.all(each => ledger.paid_through(each.service, each.day) is not none)
  )
  if is_covered { Plan { ledger, tracks: copy @tracks } } else { none }
}

pub fn Plan.pay(edit self, payment: Payment) {
  proved require @ledger.can_add(payment)

  @ledger.add(payment)
}

// Where a pinned service has the wish's next episode on this day, if one does.
pub fn Plan.pinned_offer(self, wish: Size, day: Date) -> read Offer? {
  if @ledger.pinned.is_empty() { return none }
  @tracks[wish].offers_by(day)
    .first_where(offer => offer.is_open(day) and @ledger.is_pinned_on(offer.service, day))
}

// Plans the next episode of the wish at this index.
pub fn Plan.book(edit self, wish: Size, offer: Offer, day: Date) {
  require wish < @tracks.size
  proved require @tracks[wish].can_watch(offer, day) and @ledger.covers(offer.service, day)
  proved require @ledger.is_pinned_on(offer.service, day) or @pinned_offer(wish, day) is none
  claim every payment: Payment {
    if (old self).uses(payment) or payment.covers(offer.service, day) { @uses(payment) }
  }

  @tracks[wish].book(offer, day)
}
