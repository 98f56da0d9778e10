# Writes a history far larger than a real car's, for the scripts beside it.
#
# It has 100 renewals at 1000, from 2000 to 2099, and 500 members, five of whom join each year. The
# car starts on the top rung, whose discount is 50. The other rungs have none, and a claim drops to
# the bottom. Of 1,000 accidents, only the last, a999, is at fault. 100,000 payments of 0.50 cover
# the ordinary premiums.
#
#   rungs         how many rungs the ladder has
#   fault_year    the year of a999, which is 2098 or 2099
#   rise_paid     one more payment, for what a999 has added to the listed premiums
#   deposits      how many deposits of 1 there are, if any
#   new_discount  if given, every renewal brings new discounts, with this one below the top rung
BEGIN {
  printf "{\"policy\": {\"first_rung\": %d, \"next_renewal\": \"2100-01-01\", ", rungs - 1
  print_ladder()
  print_renewals()
  printf "}, "
  print_members()
  print_accidents()
  print_deposits()
  print_payments()
  print "}"
}

function comma(i) { return i ? "," : "" }

function print_ladder() {
  printf "\"ladder\": ["
  for (i = 0; i < rungs - 1; i++) printf "{\"discount\": 0, \"after_claim\": 0},"
  printf "{\"discount\": 50, \"after_claim\": 0}], "
}

function print_renewals() {
  printf "\"renewals\": ["
  for (i = 0; i < 100; i++) {
    printf "%s{\"starts\": \"%d-01-01\", \"base_premium\": 1000", comma(i), 2000 + i
    if (new_discount != "") {
      printf ", \"discounts\": ["
      for (rung = 0; rung < rungs - 1; rung++) printf "%d, ", new_discount
      printf "50]"
    }
    printf "}"
  }
  printf "]"
}

function print_members() {
  printf "\"members\": ["
  for (i = 0; i < 500; i++)
    printf "%s{\"name\": \"m%d\", \"joined\": \"%d-%02d-01\"}", comma(i), i, 2000 + i / 5, 1 + i % 5
  printf "], "
}

# The last five members join in 2099, so they drive in none. The driver of a999 is m9.
function print_accidents() {
  accident = "{\"id\": \"a%d\", \"date\": \"%d-06-01\", \"driver\": \"m%d\", \"fault\": \"%s\"}"
  printf "\"accidents\": ["
  for (i = 0; i < 999; i++) printf accident ",", i, 2098, i % 495, "cleared"
  printf accident "], ", 999, fault_year, 9, "at_fault"
}

function print_deposits() {
  if (!deposits) return
  printf "\"deposits\": ["
  for (i = 0; i < deposits; i++) printf "%s{\"member\": \"m%d\", \"amount\": 1}", comma(i), i % 500
  printf "], "
}

function print_payments() {
  printf "\"payments\": [{\"member\": \"m499\", \"amount\": %d}", rise_paid
  for (i = 0; i < 100000; i++) printf ",{\"member\": \"m%d\", \"amount\": 0.50}", i % 500
  printf "]"
}
