#!/bin/sh
# Starts the built server, opens its first screen in Chromium, and saves a picture in tmp/frames.png.
# It fails on a 500, or if the page is blank, or logs or throws an error.
# It's skipped if Chromium doesn't start. To have it fail instead, as in CI, remove --skip-without-chromium.
cd "$(dirname "$0")/.." || exit

# A full Chromium's network process outlives the browser, and writes in its profile while that's
# being removed, which fails this script. So have the browser do its own networking.
if browser=$(command -v chromium); then
  mkdir -p tmp/browser
  printf '#!/bin/sh\nexec "%s" --enable-features=NetworkServiceInProcess2 "$@"\n' "$browser" >tmp/browser/chromium
  chmod +x tmp/browser/chromium
  PATH="$PWD/tmp/browser:$PATH"
fi

exec node "$STET_ROOT/web/browser/screenshots.mjs" --skip-without-chromium "$PROGRAM" tmp/frames.png
