// Callers copy README.md's examples, so those have to be the programs that are tested.

const readme: [u8] = embed "../README.md"
const store_page: [u8] = embed "../examples/store_page.stet"
const make_sample: [u8] = embed "../examples/make_sample.stet"
const move_folder: [u8] = embed "../examples/move_folder.stet"

// The program as an indented block, with the import that another project would write.
fn as_shown(program: [u8]) -> Text {
  lines = program.utf8_lossy().replace("import rolz", "import web/rolz")
  lines.lines().map(line => if line.is_empty() { "\n" } else { "    {line}\n" }).join("")
}

test "README.md shows the programs in examples/" {
  expect readme.contains("\n\n{as_shown(store_page)}\n")
  expect readme.contains("\n\n{as_shown(make_sample)}\n")
  expect readme.contains("\n\n{as_shown(move_folder)}\n")
}
