#!/bin/sh
# Each example in the README has to print what its comments show.
set -eu

mkdir -p tmp
trap 'rm -f tmp/readme_example.stet' EXIT

count=$(grep -c '^```stet' README.md)
for number in $(seq "$count"); do
  awk -v wanted="$number" '/^```/ { inside = /stet/ && ++seen == wanted; next } inside' README.md |
    sed 's|local/bitplanes|bitplanes|' > tmp/readme_example.stet
  shown=$(sed -n 's|.*Console.print.*  // ||p' tmp/readme_example.stet)
  printed=$(stet run tmp/readme_example.stet)
  if [ "$printed" != "$shown" ]; then
    printf 'example %s printed:\n%s\n' "$number" "$printed"
    exit 1
  fi
done

# The heat step that it shows has to be the one that's tested and proved.
heat_step() { sed -n '/^fn gain(/,/^}/p; /^fn next_heat(/,/^}/p'; }

proved=$(stet doc recipes/heat.stet --code | sed 's/^ *[0-9]* | //; s/^pub //' | heat_step)
if [ -z "$proved" ] || [ "$(heat_step < README.md)" != "$proved" ]; then
  echo "the README's heat step isn't the one in recipes/heat.stet"
  exit 1
fi
