#!/bin/sh
# Opens data that was saved before there were codes and stands. In it Kim is a clerk, paper ticket 1
# is out, and Ann has ticket 2.
set -eu
folder=$(mktemp -d)
tar -xzf "$(dirname "$0")/earlier_data.tar.gz" -C "$folder"
port=$(python3 -c 'import socket; s = socket.socket(); s.bind(("127.0.0.1", 0)); print(s.getsockname()[1])')
site=http://127.0.0.1:$port

DATA=$folder/data DATA_THERE=1 PORT=$port "$PROGRAM" >"$folder/log" 2>&1 &
server=$!
trap 'kill "$server"; wait; rm -r "$folder"' EXIT
curl -sf -o /dev/null --retry 30 --retry-delay 1 --retry-connrefused "$site/healthz"

call() {
  curl -sS --fail-with-body --max-time 30 -b "$folder/cookies" -c "$folder/cookies" \
    -H "origin: $site" -H 'content-type: application/json' -d "$2" "$site/_calls/$1"
}

pick() { python3 -c "import json, sys; it = json.load(sys.stdin); print($1)"; }
expect() { [ "$1" = "$2" ] || { echo "expected $2, but got $1" >&2; exit 1; }; }

call account/sign_in '{"email":"kim@example.com","password":"a-long-password"}' >/dev/null
expect "$(call people/list '{}' | pick '*((p["name"], p["role"], p["is_stand"]) for p in it)')" \
  "('Admin', 'admin', False) ('kim', 'clerk', False) ('ann', 'customer', False)"
expect "$(call overview/current '{}' | pick '*((q["customer"]["number"], q.get("back_at")) for q in it["line"])')" \
  "(1, '2027-01-08T12:53:00.000Z') (2, None)"

code=$(call tickets/replace_code '{"id":1}' | pick 'it.split()[1]')
rm "$folder/cookies"
expect "$(call standing/by_code "{\"code\":\"$code\"}" | pick 'it["number"], it["reason"]')" "1 Bus pass"
call errands/come_back_by_code "{\"code\":\"$code\"}" >/dev/null
expect "$(call board/numbers '{}' | pick 'all(place["is_here"] for place in it["places"])')" True
