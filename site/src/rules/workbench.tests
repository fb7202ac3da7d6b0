import json

test "it reads back as it was saved, and so does a draft that was saved alone" (bench: Workbench) {
  expect json.try_decode<Workbench>(json.encode(bench)) == bench
  expect json.try_decode<Workbench>(json.encode(bench.shown())) == Workbench(bench.shown())
}
