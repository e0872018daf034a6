import system { FakeStdout }

const readme: [u8] = embed "../README.md"
const source: [u8] = embed "example.stet"

test "README.md shows this example, as a user would import the package" {
  text = source.utf8_lossy()
  (_, code) = text.cut('\n')
  shown = (code else panic("no code")).replace("import brushscan", "import school/brushscan")
  expect readme.contains("```stet\n{shown}```")
}

test "README.md shows what the example prints" {
  var stdout = FakeStdout.new()
  expect (with Console = edit stdout { main() }) == 0
  expect readme.contains("```text\n{stdout.out.utf8_lossy()}```")
}
