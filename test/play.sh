#!/bin/sh
# Starts the built server, opens its first screen in Chromium, and saves a picture in tmp/frames.png.
# It fails on a 500, or if the page is blank, or logs or throws an error.
# It's skipped if Chromium doesn't start. To have it fail instead, as in CI, remove --skip-without-chromium.
cd "$(dirname "$0")/.." || exit

# The toolchain removes Chromium's profile while Chromium may still be writing to it, which can fail
# with ENOTEMPTY. So a wrapper moves the profile to another folder in $TMPDIR, which `stet test` removes.
if CHROMIUM=$(command -v "${CHROME:-chromium}"); then
    OWN_FOLDER=$(mktemp -d) || exit
    export CHROMIUM OWN_FOLDER CHROME="$OWN_FOLDER/chromium"
    cat >"$CHROME" <<'END'
#!/bin/sh
for flag; do
    shift
    case $flag in --user-data-dir=*) flag="--user-data-dir=$OWN_FOLDER/profile" ;; esac
    set -- "$@" "$flag"
done
exec "$CHROMIUM" "$@"
END
    chmod +x "$CHROME"
fi

exec node "$STET_ROOT/web/browser/screenshots.mjs" --skip-without-chromium "$PROGRAM" tmp/frames.png
