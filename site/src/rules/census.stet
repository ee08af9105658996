// Counts the guests by what they're doing, for the page to show.
import ./clock { minute, no_time }
import ./grades { Ability }
import ./guests { Guest }

// Each guest is in one of these counts, apart from `late`, which overlaps the others.
pub data Census {
  expected: Int = 0,
  skiing: Int = 0,
  in_line: Int = 0,
  riding: Int = 0,
  resting: Int = 0,
  stranded: Int = 0,
  home: Int = 0,
  rescued: Int = 0,
  late: Int = 0,
}

// Counts the guests of one ability, or of all if none is given.
pub fn Census.of(guests: [Guest], ability: Ability? = none) -> Census {
  claim result.describes(guests, ability)

  var census = Census {}
  for at, guest in guests {
    invariant census.describes(guests[..at], ability)

    if is_among(guest, ability) { census.add(guest) }
  }

  census
}

fn is_among(guest: Guest, ability: Ability?) -> Bool {
  claim result == (ability is none or ability == guest.ability)

  guest.ability == (ability else guest.ability)
}

fn Census.add(edit self, guest: Guest) {
  match guest.activity {
    :expected => @expected += 1
    :skiing(_) => @skiing += 1
    :in_line(_, _) => @in_line += 1
    :riding(_, _) => @riding += 1
    :resting => @resting += 1
    :stranded => @stranded += 1
    :home => @home += 1
    :rescued => @rescued += 1
  }

  if guest.was_late { @late += 1 }
}

pub fn Census.on_mountain(self) -> Int { @skiing + @in_line + @riding + @resting + @stranded }

// Each count is of the guests that it names, and nobody is left out.
spec fn Census.describes(self, guests: [Guest], ability: Ability?) -> Bool {
  @expected == guests.count(guest => is_among(guest, ability) and guest.activity is :expected)
    and @skiing == guests.count(guest => is_among(guest, ability) and guest.activity is :skiing(_))
    and @in_line
      == guests.count(guest => is_among(guest, ability) and guest.activity is :in_line(_, _))
    and @riding
      == guests.count(guest => is_among(guest, ability) and guest.activity is :riding(_, _))
    and @resting == guests.count(guest => is_among(guest, ability) and guest.activity is :resting)
    and @stranded == guests.count(guest => is_among(guest, ability) and guest.activity is :stranded)
    and @home == guests.count(guest => is_among(guest, ability) and guest.activity is :home)
    and @rescued == guests.count(guest => is_among(guest, ability) and guest.activity is :rescued)
    and @late == guests.count(guest => is_among(guest, ability) and guest.was_late)
    and @home + @rescued == guests.count(guest => is_among(guest, ability) and guest.has_left())
    and @expected + @skiing + @in_line + @riding + @resting + @stranded + @home + @rescued
      == guests.count(guest => is_among(guest, ability))
}

// `last_chair` is when the last of those who are waiting boards.
pub data Traffic { moving: Int = 0, waiting: Int = 0, last_chair: Int = no_time }

pub fn Traffic.minutes_to_board(self, time: Int) -> Int {
  claim if @waiting == 0 {
    result == 0
  } else {
    time + (result - 1) * minute < @last_chair <= time + result * minute
  }

  if @waiting == 0 { 0 } else { (@last_chair - time).ceil_div(minute) }
}

// How many are on each lift, and in line for it, by the links' numbers.
pub fn traffic(guests: [Guest], link_count: Size) -> List<Traffic> {
  claim result.size == link_count
  claim every link, count in result { count.describes(guests, link) }

  // The last chair is that of someone in the line, and nobody's is later.
  claim every guest in guests {
    if guest.activity is :in_line(link, seat) {
      link < link_count and seat.chair <= result[link].last_chair
    }
  }

  claim every link, count in result {
    count.last_chair == no_time or any guest in guests {
      guest.activity is :in_line(id, seat) and id == link and seat.chair == count.last_chair
    }
  }

  var counts = List.filled(link_count, Traffic {})
  for guest in guests {
    if guest.activity is :riding(id, _) { counts[id].moving += 1 }
    if guest.activity is :in_line(id, seat) {
      counts[id].waiting += 1
      counts[id].last_chair = max(counts[id].last_chair, seat.chair)
    }
  }

  counts
}

spec fn Traffic.describes(self, guests: [Guest], link: Int) -> Bool {
  @moving == guests.count(guest => guest.activity is :riding(id, _) and id == link)
    and @waiting == guests.count(guest => guest.activity is :in_line(id, _) and id == link)
}
