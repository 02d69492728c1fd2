// How a count of ticks is written on the screen.
import ./app { tick_time }
import ./ghosts { Ghost }

pub fn seconds(ticks: Int) -> Text {
  hundredths = (tick_time * ticks).ms() / 10
  "{hundredths / 100}.{(hundredths % 100).zero_pad(2)}s"
}

// Any time under 1000 seconds takes the same room, so a clock keeps still and a list lines up.
pub fn padded(ticks: Size?) -> Text { (ticks.map(count => seconds(count)) else "-").pad_start(7) }

pub fn best_time(best: Ghost?) -> Text { "best {padded(best?.ticks())}" }
