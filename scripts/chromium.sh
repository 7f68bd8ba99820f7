#!/bin/sh
# Starts the Chromium that REAL_CHROME names, for test/play.sh, with its network service inside the browser's process.
# As a process of its own, that service outlives the killed browser and saves its state in the profile's folder,
# just as that folder is being removed. The removal then fails with ENOTEMPTY, though the page was fine.
exec "$REAL_CHROME" --enable-features=NetworkServiceInProcess2 "$@"
