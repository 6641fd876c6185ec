#!/bin/sh
# Fails unless the project can be released, since a release checks more than `stet prove` does. It
# works on a copy, to leave out/ and proofs/ alone. slow/put_online.py goes on from here.
set -e
for part in package.stet proofs saved share site src; do cp -R "$(dirname "$0")/../$part" .; done
exec stet release --no-tests --target x86_64-linux-gnu
