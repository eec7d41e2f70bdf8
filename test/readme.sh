#!/bin/sh
# Follows "Using it" in README.md as a new user would, in a project of its own. Each piece of code
# has to run as it's shown, and to print the indented block that comes next.
set -eu
package=$PWD
project=$(mktemp -d)
trap 'rm -rf "$project"' EXIT
cd "$project"

# Writes code.1 and shown.1 for the first piece, and so on.
awk '
  /^```stet$/ { count++; part = "code"; next }
  /^```$/ { part = "text"; next }
  part == "code" { print > ("code." count); next }
  part != "" && /^    / { part = "shown"; print substr($0, 5) > ("shown." count); next }
  part == "shown" { part = "" }
' "$package/README.md"
if [ -e code.3 ]; then echo "README.md has code that this doesn't run"; exit 1; fi

stet new . tool empty
stet add "$package" local/gridformula

cp code.1 src/main.stet
stet run src/main.stet > printed
diff shown.1 printed

# The lines for starting labels need two more names, and go before the brace that ends `main`.
{ sed -e '1s/ }$/, Start, explain_from }/' -e '$d' code.1; cat code.2; echo '}'; } > src/main.stet
stet run src/main.stet > printed
cat shown.1 shown.2 | diff - printed
