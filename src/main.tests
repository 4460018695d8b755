// These tests run the real main on a fake terminal. Time is simulated, so waiting takes no time.
import sockets { FakeSignals }
import system { FakeDisk, FakeEnv, FakeLog, FakeStdin, FakeStdout }
import tasks
import unix { FakeTerminal, SignalKind }

const quit = "\x11"
const export = "\x05"
const overwrite = "\x0f"
const save_now = "\x13"

with Env = FakeEnv { vars: Map(), arguments: ["menu.txt", "menu.json"] },
  Fs, Disk, FileInfo, FileControl = FakeDisk.new(),
  Log = FakeLog.new(),
  Signals = FakeSignals.new(),
  Stdin = FakeStdin { input: [], stays_open: true },
  Stdout, Console = FakeStdout.new(),
  Terminal = FakeTerminal.new()

test "Ctrl-Q saves and quits, and the terminal is put back" {
  // If the key were lost, the program would rightly keep running.
  run_as_written()
  io.save("menu.txt", " 8,00")
  Stdin.after(1s, "Pastel")
  Stdin.after(1100ms, quit)
  expect main() == 0 and Terminal.mode is :normal
  expect Stdout.out.contains("Pastel") and io.read("menu.txt") == "Pastel 8,00"
}

test "Ctrl-C isn't a success, but saves" {
  run_as_written()
  Stdin.after(1500ms, "Pastel\x03")
  expect main() == 130 and io.read("menu.txt") == "Pastel"
}

test "after SIGTERM the menu is saved, and the terminal is put back" {
  run_as_written()  // If the signal were lost, the program would rightly keep running.
  Stdin.after(1100ms, "Pastel")
  Signals.after(1200ms, :term)
  _ = main()
  expect Terminal.mode is :normal and Signals.exit_signal == :term
  expect io.read("menu.txt") == "Pastel"
}

// Runs main, and does something else once it has been running for two and a half seconds.
fn main_with_meanwhile(meanwhile: concurrent fn() fails io.Error) -> u8 {
  (code, _) = tasks.all(
    () => main(),
    () => {
      _ = tasks.sleep(2500ms)
      meanwhile()
    },
  )

  code
}

test "the menu is saved while the editor is still open" {
  run_as_written()
  Stdin.after(1100ms, "Pastel")
  Stdin.after(5s, quit)
  expect main_with_meanwhile(() => io.copy_file("menu.txt", "copy.txt")) == 0
  expect io.read("copy.txt") == "Pastel"
}

test "a change from elsewhere is kept, unless Ctrl-O is pressed" {
  run_as_written()
  insists = each(false, true)
  Stdin.after(3s, "Mine")
  Stdin.after(6s, if insists { overwrite + quit } else { quit })
  code = main_with_meanwhile(() => io.save("menu.txt", "Theirs"))
  expect Stdout.out.contains("overwrites")
  expect (code, io.read_text("menu.txt")) == if insists { (0, "Mine") } else { (1, "Theirs") }
}

test "a menu that can't be saved is printed at the end" {
  run_as_written()
  Fs.free_bytes = 0
  Stdin.after(1s, "Pastel\rSuco")
  Stdin.after(3s, quit)
  expect main() == 1 and Stdout.out.contains("Not saved") and Stdout.out.ends_with("Pastel\nSuco\n")
  expect Log.lines.any(line => line.contains("couldn't be written either"))
}

test "a file that isn't UTF-8 is left alone" {
  run_as_written()
  Fs.files["menu.txt"] = ['P', 0xe3, 'o']
  expect main() == 1 and Fs.files["menu.txt"] == ['P', 0xe3, 'o']
}

test "it says so if there's no terminal" {
  Terminal.attached = false
  expect main() == 1 and Log.lines.any(line => line.contains("can't use the terminal"))
}

test "Ctrl-E exports what has just been typed" {
  run_as_written()
  Stdin.after(1s, "Pastel 8,00{export}{quit}")
  expect main() == 0 and io.read("menu.json").contains(`"starting_cents": 800`)
}

test "the first menu in README.md is shown and exported as it says" {
  run_as_written()
  Stdin.after(1s, "Prato feito 25,00\rescolha 1 carne\r- Frango 2,00\r- Bife 5,00")
  Stdin.after(2s, export + quit)
  expect main() == 0 and Stdout.out.contains("R$ 27,00 to R$ 30,00")

  // README.md shows it on fewer lines.
  written = io.read_text("menu.json").lines().map(line => line.trim()).join("")
  expect written
    == [
      `{"currency": "BRL","sections": [{"dishes": [{"name": "Prato feito",`,
      `"base_cents": 2500,"starting_cents": 2700,"highest_cents": 3000,`,
      `"starting_order": [["Frango"]],`,
      `"groups": [{"name": "Carne","min": 1,"max": 1,"charge": "sum","free": 0,`,
      `"options": [{"name": "Frango","cents": 200},{"name": "Bife","cents": 500}]}]}]}]}`,
    ].join("")
}

test "a blocked export leaves the last one as it was" {
  run_as_written()
  io.save("menu.json", "earlier")
  Stdin.after(1s, "Prato 25,00\rchoose two: rice\r\r{export}")
  Stdin.after(2s, quit)
  expect main() == 0 and io.read("menu.json") == "earlier"
  expect Stdout.out.contains("Not exported. Line 2: Demands 2 but offers 1.")
}

test "an empty menu isn't exported, and no file is made for it" {
  run_as_written()
  Stdin.after(1s, export)
  Stdin.after(3s, quit)
  expect main() == 0 and Stdout.out.contains("Not exported: there are no dishes yet.")
  expect Fs.files.is_empty()
}

test "the export never replaces the typed menu" {
  run_as_written()
  Env.arguments = ["menu.txt", "./menu.txt"]
  Stdin.after(1s, "Pastel 8,00{export}{quit}")
  expect main() == 0 and io.read("menu.txt") == "Pastel 8,00"
}

test "an export that can't be written says so" {
  run_as_written()
  io.make_folders("menu.json")
  Stdin.after(1s, "Pastel 8,00{export}")
  Stdin.after(2s, quit)
  expect main() == 0 and Stdout.out.contains("Not exported: ")
}

test "however the disk fails, the menu as it was left is saved or printed" {
  io.save("menu.txt", "Pastel")

  // The menu is saved between the two keys, and the second may take back the first.
  (last_key, left) = each(("2", "12Pastel"), ("\x7f", "Pastel"))
  Stdin.after(1500ms, "1")
  Stdin.after(2500ms, last_key + quit)
  code = simulate(only: [:error], () => main())
  if not Stdout.out.contains("quit") { return }  // It couldn't open the menu.

  if code == 0 {
    expect io.read_text("menu.txt") == left
  } else {
    expect code == 1 and Stdout.out.ends_with("{left}\n")
    if not Log.lines.any(line => line.contains("couldn't be written either")) {
      expect Log.lines.any(line => line.contains("unsaved-menu-1.txt"))
      expect io.read_text("unsaved-menu-1.txt") == left
    }
  }
}

test "a menu whose file is removed after it was saved is saved again on leaving" {
  run_as_written()
  Stdin.after(500ms, "Pastel")
  Stdin.after(4s, quit)
  expect main_with_meanwhile(() => io.remove("menu.txt")) == 0
  expect Fs.files.has("menu.txt") and io.read("menu.txt") == "Pastel"
}

test "Ctrl-S doesn't say that it saved a menu whose file has been replaced" {
  run_as_written()
  Stdin.after(500ms, "Pastel")
  Stdin.after(3s, save_now)
  Stdin.after(6s, quit)
  code = main_with_meanwhile(() => io.save("menu.txt", "Theirs"))
  expect not Stdout.out.contains("Saved.")
  expect code == 1 and Stdout.out.ends_with("Pastel\n") and io.read("menu.txt") == "Theirs"
}

test "Ctrl-O overwrites even if the text is back as it was" {
  run_as_written()
  io.save("menu.txt", "Pastel")
  Stdin.after(3s, "x")
  Stdin.after(5500ms, "\x7f{overwrite}")
  Stdin.after(7s, quit)
  expect main_with_meanwhile(() => io.save("menu.txt", "Theirs")) == 0
  expect io.read("menu.txt") == "Pastel"
}

type Step = type_a_letter | take_it_back | ask_to_save | replace_file | remove_file

test "whatever happens to the file, the menu as it was left is saved or printed" {
  run_as_written()
  io.save("menu.txt", "Pastel")
  steps = [Step.type_a_letter, each(Step.all), each(Step.all), each(Step.all)]
  var left = "Pastel"
  for at, step in steps {
    match step {
      :type_a_letter => left = "x{left}"
      :take_it_back => left = copy left.trim_prefix("x")
      else => {}
    }

    Stdin.after(500ms + 2s * at, keys_of(step))
  }

  Stdin.after(10s, quit)
  (code, _) = tasks.all(() => main(), () => change_file(steps))
  if code == 0 {
    expect Fs.files.has("menu.txt") and io.read_text("menu.txt") == left
  } else {
    expect code == 1 and Stdout.out.ends_with("{left}\n") and io.read("menu.txt") == "Theirs"
    expect Fs.files.has("unsaved-menu-1.txt") and io.read_text("unsaved-menu-1.txt") == left
  }
}

table keys_of(step: Step) -> Str {
  :type_a_letter => "x"
  :take_it_back  => "\x7f"
  :ask_to_save   => save_now
  else           => ""
}

// The steps are two seconds apart, so the menu is saved between each and the next.
fn change_file(steps: [Step]) {
  for at, step in steps {
    _ = tasks.sleep(if at == 0 { 500ms } else { 2s })
    if step is :replace_file { io.save("menu.txt", "Theirs") }
    if step is :remove_file { io.remove("menu.txt") }
  }
}

test "a menu that was only looked at may be changed elsewhere" {
  run_as_written()
  io.save("menu.txt", "Pastel")
  Stdin.after(5s, quit)
  expect main_with_meanwhile(() => io.save("menu.txt", "Theirs")) == 0
  expect io.read("menu.txt") == "Theirs"
}

test "a menu that can't be saved is in a new file after the terminal is closed" {
  run_as_written()
  io.save("menu.txt", "Suco 8,00")
  Stdin.after(3s, "Pastel 9,00\r")
  Signals.after(5s, :hup)
  _ = main_with_meanwhile(() => io.save("menu.txt", "Cafe 5,00"))
  expect io.read("menu.txt") == "Cafe 5,00" and Fs.files.has("unsaved-menu-1.txt")
  expect io.read("unsaved-menu-1.txt") == "Pastel 9,00\nSuco 8,00"
}

test "a menu that can't be saved goes in the first file that's free, which the message names" {
  run_as_written()
  io.save("menu.txt", "Suco 8,00")
  for number in [1, 3] { io.save("unsaved-menu-{number}.txt", "Earlier") }
  Stdin.after(3s, "Pastel 9,00\r{quit}")
  expect main_with_meanwhile(() => io.save("menu.txt", "Cafe 5,00")) == 1
  expect Stdout.out.ends_with("Pastel 9,00\nSuco 8,00\n")
  expect Log.lines.any(line => line.contains("unsaved-menu-2.txt"))
  expect io.read("unsaved-menu-2.txt") == "Pastel 9,00\nSuco 8,00"
  expect [1, 3].all(number => io.read("unsaved-menu-{number}.txt") == "Earlier")
}

type Trouble = no_trouble | replaced | removed | made_a_folder | denied

fn cause(trouble: Trouble) {
  match trouble {
    :no_trouble => {}
    :replaced => io.save("menu.txt", "Theirs")
    :removed => io.remove("menu.txt")
    :made_a_folder => {
      io.remove("menu.txt")
      io.make_folders("menu.txt")
    }
    :denied => Fs.denied.push("menu.txt")
  }
}

type Exit = keys(Text) | signal(SignalKind) | end_of_input

test "however I leave, and whatever has become of the file, a file has what I typed" {
  run_as_written()
  io.save("menu.txt", "Suco")

  // It's typed before the trouble, or after it, or too late for any save but the last.
  Stdin.after(each(500ms, 3s, 5400ms), "Pastel\r")
  exit: Exit =
    each(:keys(quit), :keys("\x03"), :signal(each(:hup, :term, :int, :quit)), :end_of_input)
  match exit {
    :keys(keys) => Stdin.after(5500ms, keys)
    :signal(signal) => Signals.after(5500ms, signal)
    :end_of_input => {
      Stdin.after(5500ms, "\x0e")
      Stdin.stays_open = false
    }
  }

  trouble = each(Trouble.all)
  _ = main_with_meanwhile(() => cause(trouble))
  can_save = trouble is :no_trouble | :removed
  expect Fs.files.has("unsaved-menu-1.txt") == not can_save
  expect io.read(if can_save { "menu.txt" } else { "unsaved-menu-1.txt" }) == "Pastel\nSuco"
}
