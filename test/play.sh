#!/bin/sh
# Starts the built server, opens its first screen in Chromium, and saves a picture in tmp/frames.png.
# It fails on a 500, or if the page is blank, or logs or throws an error.
# It's skipped if Chromium doesn't start. To have it fail instead, as in CI, remove --skip-without-chromium.
cd "$(dirname "$0")/.." || exit

# screenshots.mjs deletes Chromium's profile once its main process has ended. On a busy machine the others
# are still writing there, and that fails with ENOTEMPTY. So this wrapper gives Chromium another profile,
# in TMPDIR, which stet clears later.
REAL_CHROME=$(cd test && python3 -B -c 'import chromium; print(chromium.find() or "")') || exit
if [ -n "$REAL_CHROME" ]; then
  CHROME=$(mktemp) || exit
  cat >"$CHROME" <<'END'
#!/bin/sh
for flag; do
  shift
  case $flag in --user-data-dir=*) flag="--user-data-dir=$0-profile" ;; esac
  set -- "$@" "$flag"
done
exec "$REAL_CHROME" "$@"
END
  chmod +x "$CHROME"
  export REAL_CHROME CHROME CHROME_PATH="$CHROME"
fi

exec node "$STET_ROOT/web/browser/screenshots.mjs" --skip-without-chromium "$PROGRAM" tmp/frames.png
