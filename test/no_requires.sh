#!/bin/sh
# `must not panic` takes a function's `require` as given, so a public one could still stop a
# caller's program. This fails if any call that an importer can make has one.
set -eu

calls=$(stet doc flowshop.stet -v | grep -v '^ *//')

# The methods of the private modules' types have to be in the list too.
echo "$calls" | grep -q '^pub fn Shop\.'

if echo "$calls" | grep -w require; then
  echo "A public call has to handle every input, and not require good ones."
  exit 1
fi
