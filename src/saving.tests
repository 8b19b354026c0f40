import sim
import system { FakeDisk }
import tasks

with Fs, Disk, FileInfo, FileControl = FakeDisk.new()

test "a name that's taken is skipped" {
  Fs.files["saddle-2.txt"] = copy "mine".bytes
  expect save("first", :txt) == "saddle-1.txt" and save("second", :txt) == "saddle-3.txt"
  expect Fs.files["saddle-1.txt"] == "first" and Fs.files["saddle-3.txt"] == "second"
  expect Fs.files["saddle-2.txt"] == "mine"
}

test "tables and templates are numbered separately" {
  expect [save("a", :pdf), save("b", :pdf), save("c", :txt)].join(" ")
    == "saddle-1.pdf saddle-2.pdf saddle-1.txt"
}

test "saves at the same time each get their own file" {
  texts: List<Text> = ["a", "b", "c"]
  names = tasks.map(texts, text => save(text, :txt))
  for at, name in names { expect Fs.files[name] == texts[at] }
}

test "whatever fails, a file is whole, and one that was reported as saved survives" {
  Fs.files["saddle-1.txt"] = copy "mine".bytes
  var saved: Text? = none
  simulate(() => {
    saved = save("table", :txt) catch _ { none }
  })

  Disk.restart(Sim.below(9))

  expect Fs.files["saddle-1.txt"] == "mine"
  if Fs.files.get("saddle-2.txt") is some(contents) { expect contents == "table" }
  if saved is some(name) { expect Fs.files[name] == "table" }
}
