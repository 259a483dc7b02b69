// What the services charge, and when each of them has each episode.
import time { Date }
import unicode
import ./money { Amount }
import ./names { Name }
import ./numbering { Code, Number }

pub data Listing { services: List<Service> = [], shows: List<Show> = [] }

pub data Service { name: Name, price: Amount, changes: List<PriceChange> = [] }
pub data PriceChange { first: Date, price: Amount }

pub data Show { title: Name, episodes: List<Episode> }
  where every i in 1..episodes.size { episodes[i - 1].code < episodes[i].code }

pub type Minutes = Int where 1 <= it <= 24 * 60
pub data Episode { code: Code, minutes: Minutes, offers: List<Offer> }

// A service has an episode from `first` through `last`, or for good if there's no `last`.
pub data Offer { service: Name, first: Date, last: Date? }

pub fn Offer.is_over_by(self, day: Date) -> Bool { @last is some(last) and last < day }

pub fn Offer.is_open(self, day: Date) -> Bool { @first <= day and not @is_over_by(day) }

pub fn Service.price_on(self, day: Date) -> Amount {
  claim if not @changes.any(change => change.first <= day) { result == @price }
  claim every change in @changes {
    if change.first <= day {
      any latest in @changes {
        change.first <= latest.first <= day and result == latest.price
      }
    }
  }

  @changes.filter(change => change.first <= day).max_by(change => change.first)?.price else @price
}

pub fn Listing.service(self, name: Str) -> read Service? {
  @services.first_where(service => names.is_same(service.name, name))
}

pub fn Listing.show(self, title: Str) -> read Show? {
  @shows.first_where(show => names.is_same(show.title, title))
}

// A show that isn't listed has no episodes yet.
pub fn Listing.episodes_of(self, title: Str) -> [Episode] {
  claim (result.size == 0 and not @shows.any(show => names.is_same(show.title, title)))
    or any show in @shows { names.is_same(show.title, title) and result == show.episodes }

  show = @show(title) else return []
  show.episodes
}

// Carries over the episodes of a show that this newer list leaves out, as ones that nobody offers.
// Otherwise the rest of a season that has left would be skipped unnoticed. A season's end is only
// taken to be corrected if a service that should still have an episode now stops short of it.
pub fn Listing.remember(edit self, known: Show, today: Date) {
  var episodes = copy @episodes_of(known.title)
  listed = Set.of(episodes.map(episode => episode.code))
  finales = Map.of(episodes, episode => (episode.code.season, episode.code))
  seasons = seasons_offered(episodes)
  for episode in known.episodes {
    if listed.has(episode.code) { continue }
    season = episode.code.season
    is_past_finale = finales.get(season) is some(finale) and finale < episode.code
    is_withdrawn = episode.offers.any(
      offer => not offer.is_over_by(today)
        and seasons.has((unicode.name_key(offer.service), season))
    )
    if not (is_past_finale and is_withdrawn) { episodes.push(Episode { ..episode, offers: [] }) }
  }

  episodes.sort_by(episode => episode.code)
  @shows.retain(show => not names.is_same(show.title, known.title))
  @shows.push(Show { title: known.title, episodes })
}

// Each service's name key, with each season that it has any of.
fn seasons_offered(episodes: [Episode]) -> Set<(Text, Number)> {
  Set.of(
    episodes.flat_map(
      episode => episode.offers.map(offer => (unicode.name_key(offer.service), episode.code.season))
    )
  )
}
