#!/bin/sh
# Adds the package to a new program, as a user would, and proves that program. A guard in a call that
# takes a visitor is proved again there, so the package's own proofs don't cover this.
set -eu

package=$(pwd)
program=$(mktemp -d)
trap 'rm -rf "$program"' EXIT

cd "$program"
cp "$package/package.stet" .
mkdir src
stet add "$package" lab/mending

# Prints the README's nth block in a language.
readme_block() {
  awk -v start="\`\`\`$1" -v n="$2" \
    '$0 == "```" { inside = 0 } inside { print } $0 == start && ++seen == n { inside = 1 }' \
    "$package/README.md"
}

for example in 1 2 3; do
  echo "The README's example $example"
  readme_block stet $example > src/main.stet
  stet needs src/main.stet --fix
  stet prove
  test "$(stet run src/main.stet)" = "$(readme_block text $example)"
done

# Each call is proved alone, since the claims that one brings in can hide a guard in another.
while read -r call; do
  echo "$call"
  cat > src/main.stet <<END
import lab/mending { Arena, Layout }

pub data Stop {}

fn main() {
  var arena = Arena.new(Layout { lists: 1, capacity: 10, max_payload: 4 })
  $call
}
END
  stet prove < /dev/null
done <<'END'
_ = arena.append(0, "a")
arena.change(0, 6, 0, "a")
arena.each(0, record => Console.print("{record.slot}"))
arena.each(0, record => if record.payload is :damaged(_) { fail Stop {} })
_ = arena.remove_first(0, record => Console.print("{record.slot}"))
arena.retain(0, record => record.slot % 2 == 0)
var seen = List<Int>(); arena.retain(0, record => { seen.push(record.slot); seen.size > 1 })
arena.each_quarantined((_, record) => Console.print("{record.slot}"))
arena.retain_quarantined((list, _) => list is none)
_ = arena.put_back((list, record) => list < record.slot)
_ = arena.patrol(4) + arena.mend()
END
