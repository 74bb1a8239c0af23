import ./families { instance }

fn chosen(options: [List<Kind>], kind: Kind) -> Size? {
  checks = checks_for(options)
  checks[try first_passed(checks, kind)].option
}

test "a value goes to the option that takes its kind" {
  options: List<List<Kind>> = [[:string], [:boolean, :null], [instance("A")]]
  expect chosen(options, :boolean) == 1
  expect chosen(options, :null) == 1
  expect chosen(options, instance("A")) == 2
  expect chosen(options, instance("B")) is none
}

test "a primitive that no option takes goes to a string, else a number, else a boolean" {
  expect chosen([[:number], [:string]], :boolean) == 1
  expect chosen([[:boolean], [:string]], :number) == 1
  expect chosen([[:boolean], [:number]], :string) == 1
  expect chosen([[:list], [:boolean]], :string) == 1
  expect chosen([[:list], [:record]], :string) is none
}

test "null goes to the option that takes a record, by the last check" {
  expect checks_for([[:record], [:number]]) == [
    Check { kinds: [:record], option: 0 },
    Check { kinds: [:number], option: 1 },
    Check { kinds: [:string, :boolean], option: 1 },
    Check { kinds: [:null], option: 0 },
  ]
}

test "an option that takes null keeps it, and a record gets no check for it" {
  expect chosen([[:record], [:null]], :null) == 1
  expect chosen([[:null], [:record]], :null) == 0
  expect checks_for(each([[:record], [:null]], [[:list], [:record, :null]])).size == 2
}

test "no other kind falls back" {
  expect chosen([[:string], [:number]], each(:missing, :null, :list, :record)) is none
  expect chosen([[:record], [instance("A")]], each(:missing, :boolean, :number, :list)) is none
  expect chosen([[:null], [:list]], :record) is none
}

test "an instance goes to the option that takes its ancestor, and never the reverse" {
  expect chosen([[instance("B")], [instance("A")]], instance("C")) == 1
  expect chosen([[instance("C")], [:string]], instance(each("A", "B", "D", "Undefined"))) is none
}
