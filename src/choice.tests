fn chosen(options: [List<Kind>], kind: Kind) -> Size? {
  checks = checks_for(options)
  checks[try first_passed(checks, kind)].option
}

test "options overlap only if two of them share a kind" {
  expect find_overlap([]) is none
  expect find_overlap([[:string, :string], [:object("A")], [:object("B"), :null]]) is none
  expect find_overlap([[:list], [:string, :null], [:number, :null]])
    == some(Overlap { first: 1, second: 2, kind: :null })
}

test "a value goes to the option that takes its kind" {
  options: List<List<Kind>> = [[:string], [:boolean, :null], [:object("A")]]
  expect chosen(options, :boolean) == 1
  expect chosen(options, :null) == 1
  expect chosen(options, :object("A")) == 2
  expect chosen(options, :object("B")) is none
}

test "a primitive that no option takes goes to a string, else a number, else a boolean" {
  expect chosen([[:number], [:string]], :boolean) == 1
  expect chosen([[:boolean], [:string]], :number) == 1
  expect chosen([[:boolean], [:number]], :string) == 1
  expect chosen([[:list], [:boolean]], :string) == 1
  expect chosen([[:list], [:record]], :string) is none
}

test "no other kind falls back" {
  expect chosen([[:string], [:number]], each(:missing, :null, :list, :record)) is none
}
