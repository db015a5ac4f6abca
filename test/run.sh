#!/bin/sh
# Tries the built program, $PROGRAM.
set -e

"$PROGRAM" < /dev/null | grep -q 'NOBODY MISSED A NOTE'
