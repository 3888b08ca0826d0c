test "a key is split at its last dot" {
  expect Field.read("power_on.fw") == Field { kind: "power_on", name: "fw" }
  expect Field.read("usb.probe.port") == Field { kind: "usb.probe", name: "port" }
  expect Field.read("console.baud") == Field { kind: "console", name: "baud" }
  expect Field.read(each("", "fw", ".", ".fw", "on.", "a.b.", "on.time", "on.console", "on.kind"))
    is none
}
