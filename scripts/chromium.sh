#!/bin/sh
# Starts Chromium for test/play.sh, with its network service inside the browser's own process.
# As a separate process, that service outlives the browser. On a busy machine it then saves into the
# profile's folder while that's being removed, and a run that had passed fails with ENOTEMPTY.
exec "$REAL_CHROME" --enable-features=NetworkServiceInProcess2 "$@"
