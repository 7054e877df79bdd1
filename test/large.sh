#!/bin/sh
# Runs the built program on a whole territory, a crowd of devices and the worst faults, and adds up
# each printed statement again.
set -eu

expect_exact() {
  "$PROGRAM" "$@" > out
  awk '
    function paise(word) { gsub(/[,.]/, "", word); return word + 0 }
    function due(total) {
      if (total >= 10000000) return int(total * 35 / 1000)
      if (total >= 5000000) return int(total / 50)
      return total >= 2500000 ? int(total / 100) : 0
    }
    $1 == "Shop" { title = $0; purchases = 0; credit = 0 }
    $2 == "Order" || $2 == "Return" { purchases += paise($4) }
    $2 == "Credit" { credit += paise($5) }
    $2 == "Reversal" || $1 == "offset" { credit += paise($4) }
    $1 == "Net" {
      statements++
      if (credit != due(purchases) || paise($3) != credit) { print "wrong: " title; wrong = 1 }
    }
    END { exit wrong || statements == 0 }
  ' out || { echo "failed with $*"; exit 1; }
}

expect_exact --devices 10 --shops 1000 --days 61
expect_exact --devices 100 --shops 10
expect_exact --days 3650
expect_exact --devices 8 --shops 50 --offline 100
expect_exact --devices 8 --shops 50 --offline 0 --loss 100
expect_exact --devices 8 --shops 50 --offline 0 --delays 100 --repeats 100 --crashes 100
expect_exact --devices 10 --shops 1000 --crashes 50 --min-note 500

# A month of 10,000 slips and 1,000 meetings among 10 people, for this many shops. Every fifth slip
# returns part of the order above it.
write_diary() {
  awk -v shops="$1" '
    function below(n) { state = (state * 16807) % 2147483647; return state % n }
    BEGIN {
      state = 1
      print "date,person,event,subject,number,rupees"
      for (n = 1; n <= 10000; n++) {
        person = below(10)
        row = sprintf("2026-04-%02d,P%d", 1 + int((n - 1) * 30 / 10000), person)
        if (n % 5 == 0) print row ",return,S" (n - 1) ",S" n "," (1 + below(2000))
        else print row ",order,Shop " (n <= 2 * shops ? int(n / 2) % shops : below(shops)) ",S" n "," (2000 + below(60000)) ".25"
        if (n % 10 == 0) print row ",meet,P" (person + 1 + below(9)) % 10 ",,"
      }
    }
  ' > diary.csv
}

for shops in 1000 1; do
  write_diary "$shops"
  purchases=$(awk -F, '$3 == "order" { sum += $6 } $3 == "return" { sum -= $6 } END { printf "%.2f", sum }' diary.csv)

  expect_exact --diary diary.csv
  grep -qx 'Slips: 10000 taken, 0 entered again' out
  grep '^Total' out > total
  grep -q "^Total for 2026-04: $shops shop" total
  tr -d , < total | grep -q " purchases $purchases "

  expect_exact --diary diary.csv --simulate
  grep '^Total' out | cmp - total

  # With the greatest minimum, every slip waits until the closing day.
  for options in '--min-note 100' '--min-note 1000000000' '--min-note 1000000000 --simulate'; do
    expect_exact --diary diary.csv $options
    grep '^Total' out | cmp - total
  done
done

# The same trade, spread over a year. Its last six months change no note or offset of the first six.
write_diary 100
awk -F, -v OFS=, 'NR > 1 { $1 = sprintf("2026-%02d-15", 1 + int((NR - 2) * 12 / 11000)) } 1' diary.csv > year.csv
grep -v -e '^2026-0[7-9]' -e '^2026-1' year.csv > half.csv

notes() { grep -e ' Credit note ' -e ' Reversal ' -e ' offset of ' out | tr -s ' ' | sort; }

for options in '' '--min-note 100'; do
  expect_exact --diary half.csv $options
  notes > booked
  expect_exact --diary year.csv $options
  test "$(grep -c '^Total' out)" = 12

  notes | awk '
    { name = $2 == "Credit" ? $4 : $3 }
    NR == FNR { booked[name]; next }
    name in booked
  ' booked - | cmp - booked
done
