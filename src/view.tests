// A Session runs the view with no terminal.

fn screen_after(keys: Str) -> Text {
  var blank = Panel {}, session = ui.Session.new((80, 24))
  session.send_keys(keys)
  frame = session.render((edit provider) => with ui.View = edit provider { show(edit blank) })
  frame.text()
}

expect screen_after("").contains("40.3 × 128.5 mm, 8 HP")
expect screen_after("[[[]").contains("30.1 × 128.5 mm, 6 HP")
