test "a tube is read with its weight, recipe and urgency" {
  recipe = Recipe { rpm: 3000, seconds: 600 }
  tube = Tube { id: "Lab_7-a", weight: 12.4, recipe, urgency: :urgent }
  expect parse("ADD Lab_7-a 12.4 3000 600 urgent") == :add(tube)
}

test "the ends of each range are accepted" {
  expect parse("ADD a 5 100 1 routine") is :add(_)
  expect parse("ADD {"a".repeat(32)} 25.0 10000 7200 routine") is :add(_)
}

test "a weight is never rounded or taken from outside its range" {
  grams = each("4.9", "25.1", "12.45", "-12", "heavy", "99999999999999999999")
  expect parse("ADD a {grams} 3000 600 routine") fails :bad_weight
  expect parse("REWEIGH a {grams}") fails :bad_weight
}

expect parse("ADD {each("a:b", "é", "a".repeat(33))} 12 3000 600 routine") fails :bad_id
expect parse("ADD a 12 {each("99", "10001", "3e3")} 600 routine") fails :bad_rpm
expect parse("ADD a 12 3000 {each("0", "7201", "-1")} routine") fails :bad_seconds
expect parse("ADD a 12 3000 600 soon") fails :bad_urgency
expect parse(each("ADD a 12", "TUBE", "TUBE a b")) fails :bad_arguments
expect parse("REWEIGH a {each("5", "25.0")}") is :reweigh(_, _)
expect parse("REWEIGH a {each("12", "+12", "12.00", "1.2e1")}") == :reweigh("a", 12.0)
expect parse(each("PAUSE 5", "RESUME 5", "CLOCK 5")) fails :bad_arguments
expect parse("STEP {each(1, 7_201, 86_400)}") is :step(_)
expect parse("STEP {each("0", "86401", "-1", "1.5", "99999999999999999999")}") fails :bad_seconds
expect parse("STEP 0 {each("PHASE asleep", "TUBE a!")}") fails :bad_seconds
expect parse(each("STEP 0 LID open", "STEP 5 phase idle", "STEP 5 TUBE a b")) fails :bad_arguments
expect parse(each("", "tube a", "SPIN")) fails :unknown_command

test "no line makes the parser panic" (line: List<u8>) {
  _ = parse(line) catch _ { return }
}
