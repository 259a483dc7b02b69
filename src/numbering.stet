// How episodes are numbered, and which one comes next.

pub type Number = Int where 1 <= it <= 99_999

// An episode's position in its show, written as S2E5.
pub data Code { season: Number, episode: Number }

pub Code is Ordered

pub Code is Shown {
  fn text(self) -> Text { "S{@season}E{@episode}" }
}

pub Code is FromText {
  misfit = "must be an episode, such as S2E5"

  fn read(text: Str) -> Code? {
    upper = text.upper_ascii()
    (season, episode) = (try upper.strip_prefix("S")).cut('E')
    Code { season: try read_number(season), episode: try read_number(try episode) }
  }
}

pub fn read_number(digits: Str) -> Number? { Number.of(try digits.parse_digits(10)) }

// A household's place in a show. After an episode, the next may be in either of two seasons.
pub type Place = before(Code) | after(Code)

pub const beginning = Place.before(Code { season: 1, episode: 1 })

pub spec fn comes_before(a: Code, b: Code) -> Bool {
  a.season < b.season or (a.season == b.season and a.episode < b.episode)
}

pub fn Place.has_seen(self, code: Code) -> Bool {
  claim result == match self {
    :before(next) => comes_before(code, next)
    :after(last) => comes_before(code, last) or code == last
  }

  match self {
    :before(next) => code < next
    :after(last) => code <= last
  }
}

// Whether `code` can be watched from here without leaving a gap in the numbers.
pub fn Place.leads_to(self, code: Code) -> Bool {
  claim if result { not @has_seen(code) }

  match self {
    :before(next) => code == next
    :after(last) if code.season == last.season => code.episode == last.episode + 1
    :after(last) => code.season == last.season + 1 and code.episode == 1
  }
}
