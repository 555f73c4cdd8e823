#!/bin/sh
# Starts Chromium for test/play.sh, with its profile outside the folder that Stet names.
# Stet kills Chromium's main process and at once removes that folder. The network process lives a
# moment longer and saves its state, so on a busy machine the removal would fail with ENOTEMPTY.
# This profile is in the script's TMPDIR, which `stet test` removes later.
profile=$(mktemp -d) || exit
for argument; do
  shift
  case $argument in
    --user-data-dir=*) argument="--user-data-dir=$profile" ;;
  esac
  set -- "$@" "$argument"
done

exec "$REAL_CHROME" "$@"
