import server/scenarios { TestClient, anonymous, kill, start }
import ./account { joined }
import ./main { play }

with scenarios

// Returns a new customer who has taken a ticket. On a new server, ids and numbers both count
// from 1.
pub fn in_line(name: Str) -> TestClient {
  customer = joined(name)
  _ = customer.send(Server.tickets.join("Permit for {name}"))
  customer
}

test "tickets are numbered in order of arrival, and nobody gets a second" {
  play(() => {
    (ann, bo) = (joined("ann"), joined("bo"))
    expect ann.send(Server.tickets.join("Renew a permit")) == 1
    expect bo.send(Server.tickets.join("Pay a fine")) == 2
    expect ann.send(Server.tickets.join("Something else")) fails e
      and e.message == "You already have ticket 1."
    expect anonymous().send(Server.tickets.join("Just looking")) fails e and e.kind is :signed_out
  })
}

test "a ticket is issued once, even if it's asked for again after a restart" {
  play(() => {
    same_call = joined("ann").with_header("idempotency-key", "first")
    expect same_call.send(Server.tickets.join("Renew a permit")) == 1
    kill()
    start([])
    expect same_call.send(Server.tickets.join("Renew a permit")) == 1
    expect joined("bo").send(Server.tickets.join("Pay a fine")) == 2
  })
}
