// The address at which people can reach this app.
import browser
import ../../src/board

// A screen in the building may have been opened by a name that nobody's phone knows, so the
// server's setting comes first.
pub view AppAddress() {
  live site_url = Server.board.site_url()
  var opened_at = ""

  task read_origin { @opened_at = window.location.origin }

  if @site_url is some(url) {
    {if url.is_empty() { @opened_at } else { url }}
  }
}
