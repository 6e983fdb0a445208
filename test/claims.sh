#!/bin/sh
# Checks that each call from C states the claims that they all have to keep, and that none is stated
# in a way that the header would list as not proved. It runs in the package's folder.
set -eu

awk '
  function need(claim) {
    if (index(body, "  claim " claim) == 0) { print name " has to claim " claim; failed = 1 }
  }

  /^ *(tested claim|claim every (pub )?method)/ { print "Not listed as proved: " $0; failed = 1 }
  /^export .*fn / { name = $0; body = ""; sub(/\(.*/, "", name) }
  name { body = body $0 "\n" }
  name && /}$/ && !/^ / {
    need("terminates")
    if (body ~ /\(\n? *edit self/ && name !~ /take_frame/) {
      need("@has_no_ghosts_since(old self)")
      if (name !~ /reset/) need("identical(@history, old @history)")
      if (body ~ /fails Problem/) need("if fails { identical(self, old self) }")
    }

    name = ""
    calls++
  }

  END { exit failed || !calls }
' repaint.stet
