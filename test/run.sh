#!/bin/sh
# Runs the built program, $PROGRAM, on the empty database at $DATABASE_URL.
set -eu

echo '{"form":"stock","id":"a","items":[{"qty":1.50}]}' > reports
"$PROGRAM" load --common 1 reports > answers
echo '{"line":1,"id":"a","status":"stored"}' | diff - answers
"$PROGRAM" recover a | diff reports -
