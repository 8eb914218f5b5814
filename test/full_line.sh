#!/bin/sh
# Fills the line of the built server, kills it, and then serves everyone in order.
set -eu
folder=$(mktemp -d)
port=$(python3 -c 'import socket; s = socket.socket(); s.bind(("127.0.0.1", 0)); print(s.getsockname()[1])')
site=http://127.0.0.1:$port
trap 'kill "$server"; wait; rm -r "$folder"' EXIT

start() {
  DATA=$folder/data PORT=$port ADMIN_EMAIL=admin@example.com ADMIN_PASSWORD=a-long-password \
    "$PROGRAM" >>"$folder/log" 2>&1 &
  server=$!
  curl -sf -o /dev/null --retry 30 --retry-delay 1 --retry-connrefused "$site/healthz"
}

call() {
  curl -sS --fail-with-body --max-time 30 -b "$folder/cookies" -c "$folder/cookies" \
    -H "origin: $site" -H 'content-type: application/json' -d "$2" "$site/_calls/$1"
}

expect() { [ "$1" = "$2" ] || { echo "expected $2, but got $1" >&2; exit 1; }; }

start
call account/sign_in '{"email":"admin@example.com","password":"a-long-password"}' >/dev/null
for number in $(seq 500); do
  slip=$(call tickets/issue_on_paper '{"name":"Mr Ito","reason":"Bus pass"}' | tr -d '"')
  expect "${slip% *}" "$number"
done

kill -9 "$server"
wait
start
call standing/by_code "{\"code\":\"${slip#* }\"}" | grep -q '"number":500,"reason":"Bus pass"'
for id in $(seq 500); do
  expect "$(call desk/call_next '{"desk":1}')" "$id"
  call desk/finish "{\"id\":$id}" >/dev/null
done
