test "a long name keeps its extension" {
  expect shorten("{"é".repeat(200)}.exe") == "{"é".repeat(64)}…{"é".repeat(62)}.exe"
}
