#!/bin/sh
# Runs the built program on a whole territory, a crowd of devices and the worst faults, and adds up
# each printed statement again.
set -eu

expect_exact() {
  "$PROGRAM" "$@" > out
  awk '
    function paise(word) { gsub(/[,.]/, "", word); return word + 0 }
    function due(total) {
      if (total >= 10000000) return int(total * 35 / 1000)
      if (total >= 5000000) return int(total / 50)
      return total >= 2500000 ? int(total / 100) : 0
    }
    $1 == "Shop" { title = $0; purchases = 0; credit = 0 }
    $2 == "Order" || $2 == "Return" { purchases += paise($4) }
    $2 == "Credit" { credit += paise($5) }
    $2 == "Reversal" || $1 == "offset" { credit += paise($4) }
    $1 == "Net" {
      statements++
      if (credit != due(purchases) || paise($3) != credit) { print "wrong: " title; wrong = 1 }
    }
    END { exit wrong || statements == 0 }
  ' out || { echo "failed with $*"; exit 1; }
}

expect_exact --devices 10 --shops 1000 --days 61
expect_exact --devices 100 --shops 10
expect_exact --days 3650
expect_exact --devices 8 --shops 50 --offline 100
expect_exact --devices 8 --shops 50 --offline 0 --loss 100
expect_exact --devices 8 --shops 50 --offline 0 --delays 100 --repeats 100 --crashes 100
