test "a command with the wrong number of words gets its usage" {
  expect parse("OPEN a1") fails :usage("open PLOT GOOD")
  expect parse("map please") fails :usage("map")
  expect parse(each("forecast a1", "forecast a1 c tea now")) fails :usage(
    "forecast PLOT DISTRICT, or forecast PLOT DISTRICT GOOD"
  )
  expect parse(each("favors a1", "favors a1 tea now")) fails :usage("favors, or favors PLOT GOOD")
  expect parse("ope a1") fails :unknown_command
}

test "a mistake is reported in the first word that has one" {
  expect parse(each("scout z9 gold", "favors z9 gold", "forecast z9 z gold")) fails :bad_plot
  expect parse("forecast a1 z gold") fails :bad_district
}

fn is_understood(line: Str) -> Bool {
  _ = parse(line) catch _ { return false }
  true
}

test "every command in the help, and every example, is understood" {
  for line in help.commands().lines() {
    form =
      line.cut_text("  ").0.replace("PLOT", "a1").replace("GOOD", "tea").replace("DISTRICT", "b")
    expect is_understood(form)
    if line.cut_text("as in: ").1 is some(example) { expect is_understood(example) }
  }
}

test "any line is understood or refused" (verb: Text, first: Text, second: Text) {
  for line in [verb, "{verb} {first}", "{verb} {first} {second}", "festival {first} {second}"] {
    _ = parse(line) catch refusal {
      expect not refusal.explain().contains("\n")
      continue
    }
  }
}

test "a name is 1 to 16 letters or digits" {
  expect is_understood("join {each("a", "7", "Abcdefghijklmn09")}")
  expect parse("join {each("abcdefghijklmnopq", "a_b", "é")}") fails :bad_name
}
