#!/bin/sh
# Starts Chromium with its network service inside its main process. As a process of its own, that
# service outlives a killed browser, and saves a file in the profile while it's being removed.
exec chromium --enable-features=NetworkServiceInProcess2 "$@"
