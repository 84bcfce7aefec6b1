#!/bin/sh
# Runs the commands on a lifetime's diary: 30 generations, each with 100 nests of 4 banded chicks.
# It's kept first egg by egg, then by finds, then by visits, and last with every bird rebanded before it goes.
set -eu

# Prints the diary, as kept by eggs, finds or visits. A second argument adds the rebands.
write_diary() {
  awk -v kept_by="$1" -v with_rebands="${2:-}" '
function entry(kind, values) {
  gsub(/`/, "\"", values)
  printf "%s{\"entry\":{\"%s\":[%s]}}\n", count++ ? "," : "", kind, values
}
function band(year, bird) { return "`" year "-" bird "`" }
function sex(bird) { return "{`sex`:`" (bird % 2 ? "female" : "male") "`}" }
function date(year, day) { return "`" year "-" day "`" }
function visit(day, eggs, chicks) {
  entry("visit", nest ",{`day`:" date(year, day) ",`eggs`:" eggs ",`chicks`:" chicks ",`lost`:0}")
}
BEGIN {
  print "{\"lines\":["
  entry("species", "`shama`,{`incubation`:`11-15`,`band_age`:`5-7`,`rest`:30,`adult_age`:300}")
  for (bird = 0; bird < 400; bird++) entry("bird", band(1990, bird) ",`shama`," sex(bird))
  for (year = 1991; year <= 2020; year++) {
    for (cage = 0; cage < 100; cage++) {
      father = band(year - 1, 4 * cage)
      mother = band(year - 1, 4 * ((cage * 37 + year) % 100) + 1)
      entry("nest", ++nest ",{`father`:" father ",`mother`:" mother "}," date(year, "03-01"))
      if (kept_by == "visits") {
        visit("03-02", 1, 0); visit("03-05", 4, 0); visit("03-14", 3, 1); visit("03-16", 0, 4)
      }
      for (egg = 1; egg <= 4; egg++) {
        id = "{`nest`:" nest ",`egg`:" egg "}"
        bird = 4 * cage + egg - 1
        if (kept_by != "visits") {
          entry("egg", id "," date(year, "03-0" egg))
          entry(kept_by == "finds" ? "found" : "hatch", id "," date(year, "03-16"))
        }
        entry("band", id "," band(year, bird) "," date(year, "03-22"))
        entry("update", band(year, bird) "," sex(bird))
      }
      entry("close", nest "," date(year, "04-15"))
    }
    for (bird = 0; bird < 400; bird++) {
      worn = band(year - 1, with_rebands ? bird "-R" : bird)
      if (with_rebands) entry("reband", band(year - 1, bird) "," worn "," date(year, "05-01"))
      entry("gone", worn "," date(year, "06-01"))
    }
  }
  print "]}"
}'
}

# Runs a command, and looks for the text in what it prints.
expect_text() {
  text=$1
  shift
  "$PROGRAM" "$@" > out
  grep -qF -- "$text" out || { echo "$*: expected '$text', but got: $(head out)"; exit 1; }
}

write_diary eggs > songbird-diary.json
expect_text 'Nothing to check' today
expect_text '4 laid: 0 incubating, 0 failed, 4 hatched' nests
expect_text '2020-399' birds
expect_text 'father: 1990-0' tree 2020-0
expect_text 'ABOVE the limit' related 2020-0 2020-1
expect_text 'Entry 66402' limit 50
expect_text 'unknown from 31 generations back' pairs
expect_text 'nest 3001 opened' nest 2020-0 2020-5
expect_text 'look for a new egg' today
expect_text 'Undid entry 66403' undo 66403
expect_text '66403. (undone)' log
expect_text 'NEW added' bird NEW shama --hatched 2021-03-16 --father 2020-0 --mother 2020-5
expect_text '2005-0 updated' update 2005-0 --hatched 2005-03-15
expect_text '2020-0 gone' gone 2020-0

write_diary finds > songbird-diary.json
expect_text 'hatched 2020-03-15..2020-03-16, banded 2020-399' nests 3000
expect_text 'nest 3001 opened' nest 2020-0 2020-5 --on 2021-03-01
expect_text 'egg 1 laid' egg 3001 --on 2021-03-02
expect_text 'egg 2 laid' egg 3001 --on 2021-03-03
expect_text 'sitting since 2021-03-03' sitting 3001 --on 2021-03-03
expect_text 'Days before 2021-03-02' hatch 3001 1 --on 2021-03-01..2021-03-05
expect_text 'hatched 2021-03-03..2021-03-16' hatch 3001 2 --found --on 2021-03-16
expect_text 'Undid entry 66406' undo 66406
expect_text 'hatched 2021-03-14..2021-03-16' nests 3001

write_diary visits > songbird-diary.json
expect_text 'Nothing to check' today
expect_text 'hatched 2020-03-14..2020-03-16, banded 2020-399' nests 3000
expect_text 'nest 3001 opened' nest 2020-0 2020-5 --on 2021-03-01
expect_text 'Visit again by 2021-03-14' visit 3001 --eggs 30 --on 2021-03-05
expect_text '90 laid' visit 3001 --eggs 30 --chicks 30 --lost 30 --on 2021-03-14
expect_text 'VISIT NOW with bands' today
expect_text 'Undid entry 54403' undo 54403
expect_text '30 incubating, 30 failed, 30 hatched' nests 3001

write_diary visits rebands > songbird-diary.json
expect_text 'Entry 66402: 2020-399 rebanded NEW' reband 2020-399 NEW
expect_text 'banded NEW' nests 3000
expect_text 'father: 1990-0-R' tree NEW
expect_text 'Undid entry 66402' undo 66402
