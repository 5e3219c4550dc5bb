#!/bin/sh
# Starts Chromium for test/play.sh, with its network service inside the main process.
# As a process of its own, that service outlives the main one, and can save files in the profile
# while screenshots.mjs is deleting it. The run then fails with ENOTEMPTY, though the page is fine.
exec "$REAL_CHROME" --enable-features=NetworkServiceInProcess2 "$@"
