#!/bin/sh
# Starts the built server, opens its first screen in Chromium, and saves a picture in tmp/frames.png.
# It fails on a 500, or if the page is blank, or logs or throws an error.
# It's skipped if Chromium doesn't start. To have it fail instead, as in CI, remove --skip-without-chromium.
cd "$(dirname "$0")/.." || exit
# Waits to run alone, by a lock that built_server.py shares among the other scripts. On busy cores,
# Chromium can still be writing its profile while that's being removed, which fails with ENOTEMPTY.
exec 9<test
flock --exclusive 9
exec node "$STET_ROOT/web/browser/screenshots.mjs" --skip-without-chromium "$PROGRAM" tmp/frames.png
