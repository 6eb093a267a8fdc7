#!/bin/sh
# The limits in package.stet cover only Stet code. This looks at the built site for the other ways
# to send: a script that's added by hand, Stet's own error reports, a style sheet that loads a
# picture, or a policy that names a host.
set -eu

fail() {
  echo "$1" >&2
  exit 1
}

grep -q "sent nowhere" "$SITE"/assets/*.js || fail "The page's code isn't in assets/."

senders='fetch\(|sendBeacon|XMLHttpRequest|WebSocket|WebTransport|EventSource|RTCPeerConnection'
if grep -roE --include='*.js' --include='*.mjs' "$senders" "$SITE"; then
  fail "A script can make a request."
fi

# The built document has one script of Stet's, which fetches the page again if it fails to load.
if grep -i '<script' site/index.html; then fail "index.html has a script of its own."; fi

# Fields are labeled with what's entered, so a rule that loads something could report it.
if grep -rniE --include='*.css' --include='*.html' '(url|image|image-set|src)\(|@import' \
  site/style.css site/index.html site/src | grep -v ':@import "stet/look";$'; then
  fail "A style sheet can make a request."
fi

grep -q "default-src 'none'" "$SITE/policy.txt" || fail "The content policy isn't closed by default."
if grep -E '(https?|wss?):|\*' "$SITE/policy.txt"; then
  fail "The content policy allows another site."
fi
