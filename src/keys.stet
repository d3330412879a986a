// What each key does on the page.
import extra/tui { Key }
import ./editor { Editor, Mode }
import ./grid { page_rows }

// How many rows Up and Down go while Shift is held.
const long_stride = 5

// The keys that matter most in each mode, for the foot of the screen.
pub table hints(mode: Mode) -> Str {
  :browsing          => "a article  f frame  n notice  m move  s size  l link  e export  ? keys  q quit"
  :shaping(:move, _) => "MOVE  arrows move it  [ ] to another page  s size  Enter done  Esc cancel"
  :shaping(:size, _) => "SIZE  arrows stretch it  End to the bottom  m move  Enter done  Esc cancel"
  :linking(_)        => "LINK  go to the next frame, or to room for a new one  Enter link  Esc cancel"
}

// A direction, and how many steps to take in it.
type Motion { across: Int = 0, down: Int = 0, steps: Int = 1 }

table motion(key: Key, has_shift: Bool) -> Motion? {
  :left  | _     => Motion { across: -1 }
  :right | _     => Motion { across: 1 }
  :up    | false => Motion { down: -1 }
  :down  | false => Motion { down: 1 }
  :up    | true  => Motion { down: -1, steps: long_stride }
  :down  | true  => Motion { down: 1, steps: long_stride }
  :home  | _     => Motion { down: -1, steps: page_rows }
  :end   | _     => Motion { down: 1, steps: page_rows }
  _      | _     => none
}

// Returns false if the event means nothing here.
pub fn handle(edit editor: Editor, event: tui.Event) -> Bool {
  :key(key, mods) = event else return false
  if mods is not :plain | :shift { return false }

  editor.attempt((edit current) => press(edit current, key, mods.has_shift))
  true
}

fn press(edit editor: Editor, key: Key, has_shift: Bool) {
  if motion(key, has_shift) is some(wanted) {
    step(edit editor, wanted)

    // A long stride goes as far as it can, and isn't a mistake if it stops short.
    for _ in 1..wanted.steps {
      step(edit editor, wanted) catch _ { break }
    }

    return
  }

  match editor.mode {
    :browsing => press_while_browsing(edit editor, key, has_shift)
    :shaping(_, _) => press_while_shaping(edit editor, key)
    :linking(_) => press_while_linking(edit editor, key, has_shift)
  }
}

fn step(edit editor: Editor, wanted: Motion) {
  match editor.mode {
    :browsing | :linking(_) => editor.move_cursor(wanted.across, wanted.down)
    :shaping(:move, _) => editor.move_selected(wanted.across, wanted.down)
    :shaping(:size, _) => editor.resize_selected(wanted.across, wanted.down)
  }
}

fn press_while_browsing(edit editor: Editor, key: Key, has_shift: Bool) {
  match key {
    :char('P') => editor.remove_page()
    :char('f') => editor.draw_frame()
    :char('m') => editor.use_tool(:move)
    :char('s') => editor.use_tool(:size)
    :char('c') => editor.switch_columns()
    :char('t') => editor.fit_selected()
    :char('l') => editor.start_link()
    :char('b') => editor.break_chain()
    :char('x') | :delete => editor.remove_selected()
    :char('u') => editor.undo()
    :char('U') => editor.redo()
    else => navigate(edit editor, key, has_shift)
  }
}

fn press_while_shaping(edit editor: Editor, key: Key) {
  match key {
    :char('m') => editor.use_tool(:move)
    :char('s') => editor.use_tool(:size)
    :char('c') => editor.switch_columns()
    :char('t') => editor.fit_selected()
    :page_up | :char('[') => editor.carry_selected(-1)
    :page_down | :char(']') => editor.carry_selected(1)
    :enter => editor.finish()
    :escape => editor.cancel()
    else => {}
  }
}

fn press_while_linking(edit editor: Editor, key: Key, has_shift: Bool) {
  match key {
    :enter | :char('l') => editor.finish_link()
    :escape => editor.cancel()
    else => navigate(edit editor, key, has_shift)
  }
}

fn navigate(edit editor: Editor, key: Key, has_shift: Bool) {
  match key {
    :tab => editor.select_next(if has_shift { -1 } else { 1 })
    :page_up | :char('[') => editor.turn_page(-1)
    :page_down | :char(']') => editor.turn_page(1)
    :char('p') => editor.add_page()
    else => {}
  }
}
