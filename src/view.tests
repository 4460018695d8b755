// A Session runs the view with no terminal.
import extra/tui { Frame }

const page_down = "\x1b[6~"

fn render(edit session: ui.Session, edit state: App) -> Frame {
  session.render((edit provider) => with ui.View = edit provider { show(edit state) })
}

// Returns the screen after these keys are typed into a menu.
fn frame_after(menu: Str, keys: Str) -> Frame {
  var state = App.new(menu), session = ui.Session.new((80, 24))
  session.send_keys(keys)
  render(edit session, edit state)
}

fn screen_after(menu: Str, keys: Str) -> Text { frame_after(menu, keys).text() }

test "what's typed or pasted is shown" {
  screen = screen_after("", "Pão de queijo\r\x1b[200~Café\r\nSuco\x1b[201~")
  expect ["Pão de queijo", "Café", "Suco"].all(line => screen.contains(line))
}

test "the text scrolls to keep the caret in sight" {
  menu = List.filled_by(100, n => "Dish_{n}_").join("\n")
  screen = screen_after(menu, page_down.repeat(20))
  expect screen.contains("Dish_99_") and not screen.contains("Dish_0_")
  expect screen_after("", "x".repeat(200) + "end").contains("xend")
}
