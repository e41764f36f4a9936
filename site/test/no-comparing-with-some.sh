#!/bin/sh
# Stet 56's JavaScript has found `optional == some(:case)` true of other cases too, where native
# code doesn't. So that form is kept out of the page's code.
cd "$(dirname "$0")/.." || exit 1
grep -rnE --include='*.stet' '[=!]= *some\(|some\([^()]*(\([^()]*\))?\) *[=!]=[^>]' src
test $? -eq 1
