#!/bin/sh
# Adds the package to a new project, and runs README.md's example there.
set -eu

package=$PWD
folder=$(mktemp -d)
trap 'rm -rf "$folder"' EXIT
cd "$folder"
stet new user tool empty
cd user
stet add "$package" family/unbundle
cp "$package/examples/catalog.json" "$package/examples/household.json" .

sed -n '/^```stet$/,/^```$/p' "$package/README.md" | grep -v '^```' > src/main.stet
stet needs src/main.stet --fix
stet run src/main.stet > printed
diff - printed <<'END'
Exit charges: 197.00
Bills: 149.00 and 151.00
Saves from 2027-10
END

# The search stays private.
printf 'import family/unbundle/src/grouping\n\nfn main() {}\n' > src/main.stet
if stet check > printed 2>&1; then exit 1; fi
grep -q 'src/main.stet:1:.*error' printed
