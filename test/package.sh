#!/bin/sh
# Adds the package to a new project, and runs README.md's examples there.
set -eu

package=$PWD
folder=$(mktemp -d)
trap 'rm -rf "$folder"' EXIT
cd "$folder"
stet new user tool empty
cd user
stet add "$package" family/unbundle
cp "$package/examples/catalog.json" "$package/examples/household.json" .

run_example() {
  awk -v wanted="$1" '/^```/ { inside = /stet/ && ++seen == wanted; next } inside' \
    "$package/README.md" > src/main.stet
  stet needs src/main.stet --fix
  stet run src/main.stet > printed
}

run_example 1
diff - printed <<'END'
Exit charges: 197.00
Bills: 149.00 and 151.00
Saves from 2027-10
END

run_example 2
diff - printed <<'END'
tv is on tv-lite
Exit charges: 125.00
Setup fees: 20.00
Bills: 149.00 and 141.00
Saves from 2027-08
END

# The search stays private.
printf 'import family/unbundle/src/grouping\n\nfn main() {}\n' > src/main.stet
if stet check > printed 2>&1; then exit 1; fi
grep -q 'src/main.stet:1:.*error' printed
