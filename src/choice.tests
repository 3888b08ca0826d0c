fn value_of(written: Str) -> Value {
  (Condition.read("on.fw={written}") else panic("it's malformed")).value
}

test "a condition is split at its first equals sign, and its value is normalized" {
  expect value_of(`"a=b.c"`) == `"a=b.c"`
  expect value_of("7.0") == "7"
  expect value_of(`{"b": "\u0041", "a": 1e1}`) == `{"a":10,"b":"A"}`
  expect value_of(`"\udc80"`) == `"\udc80"`
}

test "(none) is neither null nor a string" {
  expect value_of("(none)") is none
  expect value_of("null") == "null"
  expect value_of(`"(none)"`) == `"(none)"`
}

test "a malformed condition isn't read" {
  expect Condition.read(each("on.fw", "=1", "fw=1", "on.kind=1", "on=x.fw=1")) is none

  not_utf8 = system.decode_file_name(['"', 0xff, '"'])
  expect Condition.read("on.fw=" + each("", "B", "2.1.0", "1 2", `{"a":1,"a":2}`, not_utf8)) is none
}
