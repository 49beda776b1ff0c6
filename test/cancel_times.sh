#!/bin/sh
# Runs the programs that time a cancel. A script in Stet would get a development build, where the
# guards that are kept in std's runs take most of the time.
set -e
scratch=$(mktemp -d)
trap 'rm -r "$scratch"' EXIT
for name in canceled_at_size cancel_scales; do
  stet build "timing/$name.stet" -o "$scratch/$name"
  "$scratch/$name"
done
