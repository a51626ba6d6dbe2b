#!/bin/sh
# Runs the built program, $PROGRAM, on many orders, on one order of many lines, on a huge quantity,
# and on shipments. Each loading list has to carry the stems that were ordered, and the shares of
# the deposits have to add up to them.
set -eu

mkdir setup
cp "$(dirname "$0")/../example/setup/equipment.csv" setup/
printf 'buyer,tolerance_percent\nMeyer,10\n' > setup/buyers.csv
awk 'BEGIN {
  print "variety,length_cm,stems_per_bunch,bunches_per_bucket"
  for (i = 0; i < 5000; i++) print "Variety " i "," 30 + i % 91 ",10," 2 + i % 11
}' > setup/products.csv

# Writes this many orders, of this many lines each. A third number puts that many in each shipment.
write_orders() {
  awk -v orders="$1" -v lines="$2" -v together="${3:-0}" 'BEGIN {
    print "order,buyer,variety,length_cm,quantity,unit,confirmed_stems,shipment"
    for (row = 0; row < orders * lines; row++) {
      i = row % 5000
      shipment = together ? int(row / lines / together) : ""
      print int(row / lines) ",Meyer,Variety " i "," 30 + i % 91 "," 10 + row % 197 * 10 ",stems,," shipment
    }
  }' > orders.csv
}

check_stems() {
  ordered=$(awk -F, 'NR > 1 { sum += $5 } END { printf "%.0f", sum }' orders.csv)
  "$PROGRAM" plan setup orders.csv > plan
  "$PROGRAM" load setup orders.csv > list
  planned=$(tail -n 1 plan | tr -d , | awk '{ print $2 }')
  loaded=$(tr -d , < list | awk '/^In all/ { sum += $3 } END { printf "%.0f", sum }')
  if [ "$planned" != "$ordered" ] || [ "$loaded" != "$ordered" ]; then
    echo "$ordered stems were ordered, but $planned were planned and $loaded loaded"
    exit 1
  fi
}

# The last plan has to have this many shares, which add up to its summary's deposit.
check_shares() {
  tr -d ',.' < plan | sed 's/€//' | awk -v orders="$1" '
    NF == 0 { in_table = 0 }
    in_table { shares++; charged += $3 }
    /Share of deposit$/ { in_table = 1 }
    { deposit = $NF }
    END {
      if (shares == orders && charged == deposit) exit
      printf "%d shares charge %.0f cents of %.0f\n", shares, charged, deposit
      exit 1
    }'
}

write_orders 5000 20
check_stems

# These orders have about 24 shelves, so many of them are searched for their fewest trolleys.
write_orders 2000 8
check_stems

write_orders 1 5000
check_stems

echo '0,Meyer,Variety 0,30,1000000000000000,stems,,' >> orders.csv
check_stems

# A few seconds are allowed for 2,000 orders in shipments of five.
write_orders 2000 8 5
timeout 10 "$PROGRAM" plan setup orders.csv > plan
check_stems
check_shares 2000

write_orders 2000 8 2000
check_stems
check_shares 2000

# Each order about fills two trolleys, so the shipment is restacked. Only the last order's tallest
# flowers save a trolley, and a few seconds are allowed for finding them.
awk 'BEGIN {
  print "order,buyer,variety,length_cm,quantity,unit,confirmed_stems,shipment"
  for (order = 1; order <= 2000; order++) {
    extra = order == 2000
    print order ",Meyer,Variety 40,70," 18 + extra ",buckets,,Tue"
    print order ",Meyer,Variety 30,60," 36 - extra ",buckets,,Tue"
  }
}' > orders.csv
timeout 20 "$PROGRAM" plan setup orders.csv > plan
grep -q '^  2000  *Variety 40 70 cm' plan && grep -q 'takes 4,000 trolleys instead of 4,001' plan || {
  echo "the plan missed the last order's saving"
  exit 1
}
