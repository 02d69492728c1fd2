// What each key does, and the lines that tell the player so.
import extra/tui { Key }
import ./play { Command }

pub fn is_quit(key: Key) -> Bool { key is :char('q' | 'Q') }

pub table command_for(key: Key) -> Command? {
  :left            => :left
  :right           => :right
  :up              => :up
  :down            => :down
  :char(' ')       => :jump
  :char('d' | 'D') => :door
  :char('p' | 'P') => :pause
  :char('r' | 'R') => :restart
  :char('w' | 'W') => :watch
  :enter           => :confirm
  :escape          => :back
  else             => none
}

pub const menu_keys = "↑↓ choose  Enter play  W watch the time to beat  Q quit"
pub const run_keys = "←→ run  ↓ stop  Space jump  D door  R restart  P pause  Esc menu  Q quit"
pub const watching_keys = "R play it yourself  P pause  Esc menu  Q quit"
pub const escaped_keys = "Esc menu  Q quit"
