#!/bin/sh
# Tests how the built program, $PROGRAM, starts. It runs in an empty folder.
set -eu

"$PROGRAM" --help | grep -q 'usage: handover'
"$PROGRAM" --help | grep -q -e '--spread N'

code=0
"$PROGRAM" dana 2> err || code=$?
[ "$code" = 2 ]
grep -q company.json err
