#!/bin/sh
# Tests the output and exit codes of the built command.
set -eu

folder=$(mktemp -d)
trap 'rm -rf "$folder"' EXIT
PROGRAM=$folder/unbundle
stet build src/unbundle/main.stet -o "$PROGRAM"
cd "$folder"

cat > catalog.json <<'END'
{"plans": [{"id": "tv", "price": 30}], "gifts": [{"id": "speaker", "value": 120, "months": 12}]}
END
cat > household.json <<'END'
{
  "services": [{"id": "tv", "plan": "tv", "since": "0000-01"}],
  "gifts": [{"terms": "speaker", "since": "0000-01", "services": ["tv"]}]
}
END

# The longest report covers the whole calendar.
"$PROGRAM" catalog.json household.json tv --from 0000-01 --months 120000 > out
grep -qx 'Dropping tv in 0000-01 saves money from 0000-05 on.' out
tail -n 1 out | grep -qx '9999-12 *30.00 *0.00 *0.00 *3599880.00'

"$PROGRAM" catalog.json household.json --add box=tv --from 0000-01 --months 120000 > out
tail -n 1 out | grep -qx '9999-12 *30.00 *60.00 *0.00 *0.00 *-3600000.00'

code=0
"$PROGRAM" catalog.json household.json fax --from 2027-02 > out 2> err || code=$?
test "$code" = 2
test ! -s out
grep -q 'no service called "fax"' err

if [ -w /dev/full ]; then
  code=0
  "$PROGRAM" catalog.json household.json tv --from 2027-02 > /dev/full 2> err || code=$?
  test "$code" = 3
fi
