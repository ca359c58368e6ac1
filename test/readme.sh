#!/bin/sh
# Each example in the README has to print what its comments show.
set -eu

mkdir -p tmp
trap 'rm -f tmp/readme_example.stet' EXIT

count=$(grep -c '^```stet' README.md)
for number in $(seq "$count"); do
  awk -v wanted="$number" '/^```/ { inside = /stet/ && ++seen == wanted; next } inside' README.md |
    sed 's|local/bitplanes|bitplanes|' > tmp/readme_example.stet
  shown=$(sed -n 's|.*Console.print.*  // ||p' tmp/readme_example.stet)
  printed=$(stet run tmp/readme_example.stet)
  if [ "$printed" != "$shown" ]; then
    printf 'example %s printed:\n%s\n' "$number" "$printed"
    exit 1
  fi
done
