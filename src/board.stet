// What anyone may know about the line, without signing in.
import error
import settings
import time
import server/backend { Now }
import ../share/forecast { Place }
import ./line { Ticket }
import ./pace
import ./state { State }

pub data Called { key number: Int, desk: Int }

// `called` has the latest call first.
pub data Board { called: List<Called>, places: List<Place>, is_open: Bool }

pub fn places_of(tickets: [Ticket]) -> List<Place> {
  tickets.map(ticket => Place { number: ticket.number, is_here: ticket.is_here() })
}

export query numbers(db: State) -> Board by anyone {
  visits = db.visits.all().values().sorted_by(visit => visit.call.at).reversed()
  Board {
    called: visits.map(visit => Called { number: visit.ticket.number, desk: visit.call.desk }),
    places: places_of(db.line.tickets),
    is_open: db.is_open,
  }
}

export query time_per_call(db: State, now: Now) -> time.Milliseconds by anyone {
  pace.time_per_call(db, now)
}

// This is empty if SITE_URL isn't set.
export query site_url() -> Text by anyone {
  url = settings.url("SITE_URL") catch invalid { fail error.other("{invalid}") }
  text = Str(url else return "")
  text.strip_suffix("/") else text
}
