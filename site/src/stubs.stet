// Ticket numbers, drawn as paper stubs. Someone who is out leaves only a dashed outline.
import ../../share/forecast { Place }

pub view Stub(number: Int, is_here: Bool = true) {
  <span class="stub" class.out={not is_here}>
    "{number}"
    if not is_here { <span class="sr-only">" (out)"</span> }
  </span>
}

// Draws the first `limit` places, and counts the rest.
pub view Stubs(label: Str, places: List<Place>, limit: Size = 24, empty: Str = "") {
  if places.is_empty() {
    <p class="muted">{empty}</p>
  } else {
    <ol class="stubs" aria-label={label}>
      for place in places[..min(limit, places.size)] {
        <li><Stub number={place.number} is_here={place.is_here}/></li>
      }
      if places.size > limit { <li class="muted">"+{places.size - limit} more"</li> }
    </ol>
  }
}
