#!/bin/sh
# Runs the rules' own tests as JavaScript, which is what the page runs. It takes a minute or two.
cd "$(dirname "$0")/../.." && exec stet test --js site/src/rules
