#!/bin/sh
# Runs the built demo on its own plan, on the largest record of each type that can fill one, with
# dates, and on folders that have been edited by hand.
set -eu

mkdir -p tmp
folder=$(mktemp -d tmp/demo.XXXXXX)
trap 'rm -r "$folder"' EXIT

fail() { echo "$1"; exit 1; }

stet build demo/main.stet --dev -o "$folder/demo" > "$folder/log" 2>&1 || fail "$(cat "$folder/log")"

# Publishes the plan $1 twice to $2, and expects example.com to have each type and to stay unchanged.
publish_twice() {
  "$folder/demo" "$1" "$2" > /dev/null 2>&1 || fail "$1 isn't published"
  "$folder/demo" "$1" "$2" 2> "$folder/log" | grep -q '^example.com.zone: serial 1, unchanged$' \
    || fail "$1 changed on its second run"
  for type in CAA SSHFP TLSA DS TYPE65; do
    grep -q " IN $type " "$2/example.com.zone" || fail "$1 gave no $type record"
  done
}

publish_twice demo/plan.json "$folder/sample"

zeros() { head -c "$1" /dev/zero | tr '\0' 0; }

name='"name": "example.com"'
cat > "$folder/largest.json" <<END
{"zones": [{"origin": "example.com", "servers": ["ns.example.net"], "contact": "dns@example.net"}],
 "delegations": [{"name": "lab.example.com", "servers": ["ns.example.net"]}],
 "caa_records": [{$name, "tag": "issue", "value": "$(zeros 65528)"}],
 "sshfp_records": [{$name, "algorithm": 4, "fingerprint_type": 9, "fingerprint": "$(zeros 131066)"}],
 "tlsa_records": [{$name, "usage": 3, "selector": 0, "matching_type": 0, "data": "$(zeros 131064)"}],
 "ds_records": [{"name": "lab.example.com",
   "key_tag": 1, "algorithm": 13, "digest_type": 9, "digest": "$(zeros 131062)"}],
 "other_records": [{$name, "number": 65, "data": "$(zeros 131070)"}]}
END

publish_twice "$folder/largest.json" "$folder/largest"
[ "$(grep -c 'need over 65,535 bytes' "$folder/log")" = 5 ] || fail "it warned: $(cat "$folder/log")"

served='"servers": ["ns.example.net"], "contact": "dns@example.com"'
cat > "$folder/dated.json" <<END
{"zones": [{"origin": "example.com", $served}, {"origin": "2.0.192.in-addr.arpa", $served}],
 "hosts": [{"name": "web.example.com", "addresses": ["192.0.2.10"]}]}
END

# From here on, the demo publishes $plan to $zones.
plan="$folder/dated.json"
run() { "$folder/demo" "$plan" "$zones" "$@" > "$folder/log" 2>&1; }
expect_said() { grep -qF "$1" "$folder/log" || fail "for $1, it said: $(cat "$folder/log")"; }
contents() { (cd "$zones"; ls -A | while read -r name; do echo "$name $(cksum < "$name")"; done); }

# Expects the demo to give the exit code $1 and the words $2, and to change no file. The rest are the
# arguments after the folder.
expect_refused() {
  expected=$1 words=$2 before=$(contents) code=0
  shift 2
  run "$@" || code=$?
  [ "$code" = "$expected" ] || fail "for $words, it gave the exit code $code"
  expect_said "$words"
  [ "$(contents)" = "$before" ] || fail "for $words, it changed a file"
}

zones="$folder/dated"
mkdir "$zones"
for date in 2027-1-9 20270109 2027-02-29 1999-12-31 2100-01-01 ''; do
  expect_refused 1 "\"$date\" isn't a date" "$date"
done
expect_refused 2 'usage: demo PLAN.json FOLDER [YYYY-MM-DD]' 2027-01-09 more

printed=$("$folder/demo" "$plan" "$zones" 2027-01-09)
[ "$printed" = 'example.com.zone: serial 2027010900, changed
2.0.192.in-addr.arpa.zone: serial 2027010900, changed' ] || fail "with a date, it printed: $printed"

zones="$folder/edited"
zone="$zones/example.com.zone"
edit_serial() { sed "s/ [0-9]* 7200 / $1 7200 /" "$zone" > "$folder/text"; mv "$folder/text" "$zone"; }

run
edit_serial 50
expect_refused 1 "example.com.zone has the serial 50, and its snapshot's is 1,"
edit_serial 4294967295
run
expect_said 'example.com.zone: serial 1, unchanged'

echo '{"origin": "exmaple.com", "serial": 2026123107, "records": []}' > "$zone.json"
expect_refused 1 'example.com.zone.json has the origin exmaple.com., but is the snapshot file of example.com.'
printf '{"origin": "example.com",' > "$zone.json"
expect_refused 1 "\"$zone.json\": must be JSON, but ends too soon"
rm "$zone.json"
expect_refused 1 'would start again at 2027010900' 2027-01-09

# The zones are published in the plan's order, so the one before a link is already out when it fails.
zones="$folder/linked"
zone="$zones/2.0.192.in-addr.arpa.zone"
run
rm "$zones/example.com.zone"
mv "$zone" "$zones/real"
ln -s real "$zone"
if run; then fail "it published through a link"; fi
expect_said "\"$zone\": access is denied"
[ -L "$zone" ] && [ -f "$zones/example.com.zone" ] || fail "with a link, it left: $(ls -l "$zones")"
