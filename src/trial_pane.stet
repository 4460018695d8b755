// The part of the screen that prices a trial order of the dish at the caret.
import extra/term_ui as ui
import extra/tui { Frame, Run, Style }
import ./app { App }
import ./group { Group }
import ./money
import ./trial { Trial }
import ./wording

pub fn show(edit app: App, height: Size) {
  border = if app.is_ordering { ui.theme().focus } else { ui.theme().muted }
  title = if app.trial is some(trial) { "Trial order: {trial.listing.name}" } else { "Trial order" }
  ui.panel(title, height: :fixed(height), padding: (1, 0), border_style: border, () => {
    if app.trial is some(trial) {
      ui.canvas((edit frame) => draw_groups(edit frame, trial, app.is_ordering))
      show_total(trial)
    } else if app.caret_entry() is some(:held_up(row)) {
      ui.text("This dish can't be priced until line {row + 1} is settled.")
    } else {
      ui.text("Put the caret on a dish to price an order of it.", style: ui.theme().muted)
    }
  })

  if app.is_ordering {
    ui.on_event(event => edit app.trial is some(trial) and handle(edit trial, event))
  }
}

fn handle(edit trial: Trial, event: tui.Event) -> Bool {
  :key(key, :plain) = event else return false
  match key {
    :left => trial.move_left()
    :right => trial.move_right()
    :up => trial.move_up()
    :down => trial.move_down()
    :char(' ') | :enter => trial.toggle()
    :char('l' | 'L') => trial.choose_cheapest()
    :char('h' | 'H') => trial.choose_dearest()
    else => return false
  }

  true
}

fn show_total(trial: Trial) {
  total = if trial.total() is some(cents) {
    Run { text: "Total {money.format(cents)}", style: Style { color: :green, bold: true } }
  } else {
    Run { text: "Can't be ordered", style: Style { color: :red, bold: true } }
  }

  (lowest, highest) = trial.listing.prices()
  range = "   lowest {money.format(lowest)}   highest {money.format(highest)}"
  ui.styled_text([total, Run { text: range }], wraps: false)
}

// A size or an option, as it's offered.
data Choice { label: Text, is_chosen: Bool, is_sold_out: Bool = false }

// `group` is none for the choice of size.
data Question { group: Size?, heading: List<Run>, choices: List<Choice> }

fn size_question(trial: Trial) -> Question {
  servings = trial.listing.servings[..]
  choices = List.filled_by(servings.size, at => {
    size = servings[at].size else panic("each serving of a dish with sizes has one")
    range = money.format_range(servings[at].dish.lowest_price(), servings[at].dish.highest_price())
    Choice { label: "{size} {range}", is_chosen: at == trial.chosen }
  })

  Question { group: none, heading: [Run { text: "Size:", style: Style { color: :cyan } }], choices }
}

fn group_question(trial: Trial, at: Size) -> Question {
  group = trial.dish().groups[at]
  picks = trial.order[at][..]
  choices = group.as_typed().map(pick => {
    option = group.options[pick]
    price = if option.cents > 0 { " +{money.format(option.cents)}" } else { "" }
    mark = if option.is_sold_out { " (sold out)" } else { "" }
    Choice {
      label: "{option.name}{price}{mark}",
      is_chosen: picks.has(pick),
      is_sold_out: option.is_sold_out,
    }
  })

  Question { group: at, heading: heading(group, picks), choices }
}

// The sizes and each group start a row, and their choices flow on from their heading.
fn draw_groups(edit frame: Frame, trial: Trial, has_focus: Bool) {
  var questions = List.filled_by(trial.dish().groups.size, at => group_question(trial, at))
  if trial.listing.has_sizes() { questions.insert(0, size_question(trial)) }

  var rows = List<List<Run>>(), cursor_row = 0
  for question in questions {
    rows.push(question.heading)
    for place, choice in question.choices {
      is_at_cursor = question.group == trial.group and place == trial.place
      text = "[{if choice.is_chosen { "x" } else { " " }}] {choice.label}"
      if tui.row_width(rows[rows.size - 1]) + 2 + tui.display_width(text) > frame.columns {
        rows.push([])
      }

      style = Style {
        bold: choice.is_chosen,
        dim: choice.is_sold_out,
        reverse: has_focus and is_at_cursor,
      }

      rows[rows.size - 1].append([Run { text: "  " }, Run { text, style }])
      if is_at_cursor { cursor_row = rows.size - 1 }
    }
  }

  if rows.is_empty() {
    frame.put(0, 0, "There's nothing to choose.", Style { dim: true })
  }

  // If they don't all fit, the last row says so.
  room = if rows.size > frame.rows > 1 { frame.rows - 1 } else { frame.rows }
  top = max(cursor_row + 1 - room, 0)
  for row, runs in rows[top..].first_items(room) { frame.put_row(0, row, runs) }
  if room < frame.rows {
    frame.put(0, room, "… rows {top + 1} to {top + room} of {rows.size}", Style { dim: true })
  }
}

fn heading(group: Group, picks: [Size]) -> List<Run> {
  terms = "{group.name} ({wording.count(group.least, group.most)}{wording.charge(group.charge)}): "
  outcome = if group.allows(picks) {
    Run { text: money.format(group.price(picks)), style: Style { color: :green } }
  } else if picks.size < group.least {
    Run { text: "pick {group.least - picks.size} more", style: Style { color: :red, bold: true } }
  } else {
    Run { text: "{picks.size - group.most} too many", style: Style { color: :red, bold: true } }
  }

  [Run { text: terms, style: Style { color: :cyan } }, outcome]
}
