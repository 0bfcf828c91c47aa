#!/bin/sh
# Adds the package to a new project, and uses it as a caller would.
set -e
package=$PWD
folder=$(mktemp -d)
trap 'rm -rf "$folder"' EXIT
stet new "$folder/probe" tool empty
cd "$folder/probe"
stet add "$package" probes/glacier

# A receiver can rule out panics. The package's own proofs don't show that. A caller's can fail
# where they pass, as when a claim of the package's calls ordinary code.
cat > src/main.stet <<'END'
must not panic
must terminate

import probes/glacier { Decoder, Gathering }

fn main() {
  var gathering = Gathering.new(:three_quarters), decoder = Decoder.new()
  gathering.add(1, List.filled(21, 1))
  gathering.add_padded(2, List.filled(24, 1))
  _ = decoder.decode(:one_half, List.filled(76, 1)) catch _ {}
  _ = decoder.decode_padded(:one_half, List.filled(80, 1)) catch _ {}
  _ = decoder.decode_gathering(gathering) catch _ {}
}
END
stet prove --thorough

# Each example in the documentation runs as shown, and prints the block that follows it.
awk -v folder="$folder" '
  /^```stet$/ { file = folder "/example_" (++count) ".stet"; next }
  /^```text$/ { file = folder "/example_" count ".txt"; next }
  /^```$/ { file = ""; next }
  file { print > file }
' "$package/README.md" "$package/DETAILS.md"

for example in "$folder"/example_*.stet; do
  cp "$example" src/main.stet
  stet run src/main.stet > "$folder/printed"
  diff "${example%.stet}.txt" "$folder/printed"
done
