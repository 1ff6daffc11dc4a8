#!/bin/sh
# The gate only runs the vector code that this processor picks. This runs the full-size tests on a
# build that has no AVX-512, as most laptops don't.
set -eu

project=$(cd "$(dirname "$0")/.." && pwd)
scratch=$(mktemp -d)
trap 'rm -rf "$scratch"' EXIT

(cd "$project" && stet build --no-avx512 -o "$scratch/adjust")
cd "$scratch"
PROGRAM="$scratch/adjust" "$project/test/full_size.py"
PROGRAM="$scratch/adjust" "$project/test/backdrop.py"
echo 'It passed without AVX-512.'
