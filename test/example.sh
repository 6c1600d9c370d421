#!/bin/sh
# Runs README.md's example, and checks that it prints what README.md says.
set -e
block() { sed -n "/^\`\`\`$1\$/,/^\`\`\`\$/p" README.md | sed '1d;$d'; }

# Inside the package, it's imported by its bare name.
mkdir -p tmp
block stet | sed 's|import local/ballpivot|import ballpivot|' > tmp/readme.stet
stet run tmp/readme.stet > tmp/readme.txt
grep -q 'Watertight: true' tmp/readme.txt
block text | diff - tmp/readme.txt
