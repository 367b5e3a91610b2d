#!/bin/sh
# Proves README.md's examples in a project that imports this package. That takes over a minute with
# a cold cache, so the gate leaves it out. Run it from the package's top after changing a proof.
set -eu

sh test/readme.sh prove
