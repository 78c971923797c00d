#!/bin/sh
# The benchmark's histories keep every bit that they had before the package was tuned. Ordinary
# tests use neither threads nor real vector instructions.
. test/support/scripts.sh
stet build bench/main.stet -o tmp/bench

test "$(timeout 60 tmp/bench long)" = "6 rounds, digest 4f38c6a01a91286a"
test "$(timeout 60 tmp/bench few)" = "5 rounds, digest 4736bdfa15c1345f"
test "$(timeout 60 tmp/bench chain)" = "3 rounds, digest 96a10066ac09f9d2"
