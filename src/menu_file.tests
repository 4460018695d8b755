import sim
import system { FakeDisk, FakeLog }
import tasks

with Fs, Disk, FileInfo, FileControl = FakeDisk.new(), Log = FakeLog.new()

test "a file from Windows is read, and left alone until it's changed" {
  io.save("menu.txt", "\u{feff}A 1,00\r\nB 2,00")
  var file = open("menu.txt")
  expect file.text == "A 1,00\nB 2,00"
  file.save("menu.txt", "A 1,00\nB 2,00", overwrites: false)
  expect io.read("menu.txt").contains("\r")
  file.save("menu.txt", "A 3,00", overwrites: false)
  expect io.read("menu.txt") == "A 3,00"
}

test "someone else's changes are replaced only on request" {
  var file = open("menu.txt")
  io.save("menu.txt", "theirs")
  expect file.save("menu.txt", "mine", overwrites: false) fails ChangedElsewhere {}
  expect io.read("menu.txt") == "theirs"
  file.save("menu.txt", "mine", overwrites: true)
  expect io.read("menu.txt") == "mine"
}

test "when two editors save at once, one is kept and the other is told" {
  io.save("menu.txt", "before")
  opened = open("menu.txt")
  texts: List<Text> = ["Ana's", "Bia's"]
  kept = tasks.map(texts, text => {
    var file = copy opened
    file.save("menu.txt", text, overwrites: false) catch ChangedElsewhere {} { return false }
    true
  })

  expect kept.count(is_kept => is_kept) == 1
  expect io.read_text("menu.txt") == texts[if kept[0] { 0 } else { 1 }]
}

test "a crash or a failing disk leaves the old menu or the new, and a save that succeeds is kept" {
  io.save("menu.txt", "before")
  simulate(() => sim.with_crashes(() => {
    var file = open("menu.txt") catch _ { return }
    file.save("menu.txt", "after", overwrites: false) catch _ { return }
    Log.line("saved")
  }))

  kept = io.read_text("menu.txt")
  expect kept == "after" or (kept == "before" and not Log.lines.any(line => line == "saved"))
}

test "after a save that failed but was written, the next one replaces it" {
  io.save("menu.txt", "before")
  var file = open("menu.txt")
  simulate(only: [:error], () => file.save("menu.txt", "draft", overwrites: false) catch _ {})
  next = each("before", "after")
  file.save("menu.txt", next, overwrites: false)
  expect io.read_text("menu.txt") == next
}

test "when several editors can't save at once, each gets a file of its own" {
  texts: List<Text> = ["Ana's", "Bia's", "Caio's"]
  paths = tasks.map(texts, text => rescue(text))
  for at, path in paths { expect io.read_text(path) == texts[at] }
  expect [1, 2, 3].all(number => Fs.files.has("unsaved-menu-{number}.txt"))
}
