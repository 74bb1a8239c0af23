import ./generate

fn converted(parameters: Str, arguments: [Value]) -> Converted {
  generated = generate.generate("record R \{ n: number = 1; } interface I \{ f({parameters}); }")
  operation = generated.find("I", "f")?.operation else panic("f was declared")
  convert_all(generated.conversions, operation.bodies[0].bindings, arguments)
}

test "nothing is converted after the first failure" {
  found = converted("a: string, b: null, c: number, d: string", [
    :boolean(true),
    :list(Frozen.of([])),
    :null,
  ])
  expect found.slots == [:passed(:string("true"))]
  expect found.refusal?.reason == "the value is a list"
}

test "a default is used for an argument that's left out or undefined" {
  expect converted("a: number = 1, b?: null, c: number = 3", [:undefined]) == Converted {
    slots: [:defaulted(:number(1.0)), :left_missing, :defaulted(:number(3.0))],
    refusal: none,
  }
}

test "a parameter that's marked optional may still have a default" {
  expect converted("a?: number = 1", []).slots == [:defaulted(:number(1.0))]
}

test "a default isn't used for an empty value" {
  empty: Value = each(:null, :boolean(false), :number(0.0), :string(""), :list(Frozen.of([])))
  expect converted("a: null | boolean | number | string | list<null> = 1", [empty]).slots
    == [:passed(empty)]
}

test "null for a record gets the members' defaults, and not the parameter's" {
  found = converted(each("a: R", "a?: R", `a: R = {n: 2}`), [:null])
  expect found.slots is [:passed(value)] and value.literal() == `{n: 1}`
}

test "a default isn't used for a value that fails" {
  found = converted("a: number = 1", [each(:null, :string("x"))])
  expect found.slots == [] and found.refusal is not none
}

test "a required argument can't be undefined" {
  expect converted("a: string | null, b: null", [:undefined, :null])
    == Converted { slots: [], refusal: Refusal { reason: "a required value is missing" } }
}
