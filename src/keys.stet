// The keys that only apply an action. view.stet has `b`, `p` and `q`, which do more.
import extra/tui { Key, Mods }
import ./app { Action }

pub data Binding { key: Key, action: Action, mods: Mods = :plain }

// A small letter makes a value larger, and its capital makes it smaller.
pub const bindings: List<Binding> = [
  Binding { key: :char('a'), action: :add_pad },
  Binding { key: :char('x'), action: :remove_pad },
  Binding { key: :tab, action: :select(:up) },
  Binding { key: :tab, mods: :shift, action: :select(:down) },
  Binding { key: :right, action: :adjust(:x, :up) },
  Binding { key: :left, action: :adjust(:x, :down) },
  Binding { key: :up, action: :adjust(:y, :up) },
  Binding { key: :down, action: :adjust(:y, :down) },
  Binding { key: :char('w'), action: :adjust(:width, :up) },
  Binding { key: :char('W'), action: :adjust(:width, :down) },
  Binding { key: :char('l'), action: :adjust(:length, :up) },
  Binding { key: :char('L'), action: :adjust(:length, :down) },
  Binding { key: :char('+'), action: :adjust(:height, :up) },
  Binding { key: :char('='), action: :adjust(:height, :up) },
  Binding { key: :char('-'), action: :adjust(:height, :down) },
  Binding { key: :char('e'), action: :adjust(:tilt_east, :up) },
  Binding { key: :char('E'), action: :adjust(:tilt_east, :down) },
  Binding { key: :char('n'), action: :adjust(:tilt_north, :up) },
  Binding { key: :char('N'), action: :adjust(:tilt_north, :down) },
  Binding { key: :char('s'), action: :adjust(:side_slope, :up) },
  Binding { key: :char('S'), action: :adjust(:side_slope, :down) },
  Binding { key: :char('v'), action: :adjust(:paving, :up) },
  Binding { key: :char('V'), action: :adjust(:paving, :down) },
  Binding { key: :char('t'), action: :adjust_topsoil(:up) },
  Binding { key: :char('T'), action: :adjust_topsoil(:down) },
  Binding { key: :char('k'), action: :shrink(:up) },
  Binding { key: :char('K'), action: :shrink(:down) },
  Binding { key: :char('f'), action: :next_step },
  Binding { key: :char('g'), action: :toggle_together },
  Binding { key: :char('u'), action: :undo },
  Binding { key: :char('1'), action: :show(:contours) },
  Binding { key: :char('2'), action: :show(:depths) },
  Binding { key: :char('3'), action: :show(:section) },
  Binding { key: :char('4'), action: :show(:quantities) },
  Binding { key: :char('z'), action: :next_zoom },
  Binding { key: :char('r'), action: :turn_section },
  Binding { key: :char(']'), action: :move_section(:up) },
  Binding { key: :char('['), action: :move_section(:down) },
]
