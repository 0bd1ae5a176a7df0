# Reads what the sample console printed. It fails unless each report warns of just what the outlook
# gave for that minute, and calls a lane due a pass just when its advice is to plow or salt it. The
# truck also has to end with the salt that the outlook gave.

function complain(what) {
  print FILENAME ", " now ": " what > "/dev/stderr"
  failed = 1
}

# One of the outlook's spells. Times have two digits each, so they compare as text.
/^..:.. (to ..:..|on      ) / {
  spells++
  first[spells] = $1
  over[spells] = $2 == "to" ? $3 : "99:99"
  subject[spells] = substr($0, 16)
  sub(/ would be blocked$/, "", subject[spells])
}

/^The truck would have/ { salt_foreseen = $5 }

# A report begins.
/^..:.. Grams/ {
  now = $1
  reports++
  for (i = 1; i <= spells; i++) if (first[i] <= now && now < over[i]) foreseen[subject[i]] = 1
}

/^    ! / {
  warning = substr($0, 7)
  sub(/ is blocked by .*/, "", warning)
  is_due = sub(/ is due [a-z ]* pass:/, ":", warning)
  if (is_due != (warning ~ /so (plow|salt) it/)) complain("this contradicts itself:" $0)
  if (!(warning in foreseen)) complain("the outlook didn't give " warning)
  delete foreseen[warning]
}

# A report ends.
/The truck has/ {
  salt_left = $4
  for (warning in foreseen) complain("the report left out " warning)
  split("", foreseen)
}

END {
  if (!spells || !reports) complain("there's no outlook, or no report")
  if (salt_left != salt_foreseen) complain("the truck has " salt_left " kg, and not " salt_foreseen)
  exit failed
}
