// Draws a school and whoever is in it. A cell is two columns wide, so that rings look round. Each
// thing has marks of its own as well as colors, for terminals that show none.
import extra/tui { Color, Frame, Style }
import ./grid { Spot, Unit, Way }
import ./levels { Sign }
import ./ring { soft_ticks, straight_ticks }
import ./school { Tile }
import ./world { Touch, World, stroke_ticks }

const sky = Color.rgb(24, 44, 92)
const earth = Color.rgb(52, 40, 34)
const indoors = Color.rgb(24, 22, 30)
const chalk = Color.rgb(150, 150, 165)
const brick = Color.rgb(150, 72, 56)
const boards = Color.rgb(108, 100, 96)
const wood = Color.rgb(214, 150, 70)
const steel = Color.rgb(150, 165, 180)
const brass = Color.rgb(255, 214, 64)
const grass = Color.rgb(90, 230, 130)
const raspberry = Color.rgb(255, 90, 170)
const lime = Color.rgb(140, 235, 70)
const mist = Color.rgb(170, 215, 235)
const white = Color.rgb(245, 240, 255)

// A ring's glow, from its front to its back.
const glow = [
  Color.rgb(128, 84, 200),
  Color.rgb(100, 66, 164),
  Color.rgb(82, 56, 138),
  Color.rgb(68, 48, 116),
  Color.rgb(58, 42, 98),
  Color.rgb(48, 36, 82),
]

// Jelly fades for this long before it sets, as a warning.
const setting_ticks = 7

data Look { marks: Str, style: Style }

// The part of the school that's on the screen. `left` and `top` are the cell in its corner.
pub data Camera { left: Int, top: Int }

pub fn Camera.following(spot: Spot, world: World, frame: Frame) -> Camera {
  // Any cell of the school that it follows is in the frame, if that has room for a cell.
  claim if 0 <= spot.x < world.school.tiles.width() and frame.columns >= 2 {
    0 <= 2 * (spot.x - result.left) <= frame.columns - 2
  }

  claim if 0 <= spot.y < world.school.tiles.height() and frame.rows >= 1 {
    0 <= spot.y - result.top < frame.rows
  }

  tiles = world.school.tiles
  Camera {
    left: first_shown(spot.x, tiles.width(), frame.columns / 2),
    top: first_shown(spot.y, tiles.height(), frame.rows),
  }
}

// Centers what fits. Otherwise it centers the focus, without going past either end.
fn first_shown(focus: Int, size: Size, room: Size) -> Int {
  if size <= room { (size - room) / 2 } else { (focus - room / 2).clamp(0, size - room) }
}

fn Camera.put(self, edit frame: Frame, spot: Spot, look: Look) {
  frame.put(2 * (spot.x - @left), spot.y - @top, look.marks, look.style)
}

pub fn draw_school(edit frame: Frame, camera: Camera, world: World, signs: [Sign]) {
  draw_surroundings(edit frame, camera, world)

  var has_roof = List.filled(world.school.tiles.width(), false)
  for y, row in world.school.tiles.rows {
    for x, tile in row {
      if tile == :floor { has_roof[x] = true }
      spot = Spot { x, y }
      camera.put(
        edit frame,
        spot,
        look_of(world, spot, tile, if has_roof[x] { indoors } else { sky }),
      )
    }
  }

  for sign in signs { draw_sign(edit frame, camera, world, sign) }

  is_struck = world.now % stroke_ticks < 8
  background = if world.touch(world.school.bell) is some(touch) { glow_of(touch) } else { indoors }
  style = Style { color: if is_struck { white } else { brass }, background }
  camera.put(edit frame, world.school.bell, Look { marks: "▟▙", style })
}

// Fills a screen that's larger than the school with sky, and with earth below it.
fn draw_surroundings(edit frame: Frame, camera: Camera, world: World) {
  blank = " ".repeat(frame.columns)
  for row in 0..frame.rows {
    is_underground = camera.top + row >= world.school.tiles.height() - 1
    frame.put(0, row, blank, Style { background: if is_underground { earth } else { sky } })
  }
}

// A ring hides the part of a sign that it's passing over.
fn draw_sign(edit frame: Frame, camera: Camera, world: World, sign: Sign) {
  for offset, pair in sign.text.char_list().chunks(2).list() {
    spot = Spot { x: sign.x + offset, y: sign.y }
    if world.touch(spot) is none {
      marks = pair.map(char => "{char}").join("")
      camera.put(edit frame, spot, Look {
        marks,
        style: Style { color: chalk, background: indoors },
      })
    }
  }
}

pub fn draw_pupil(edit frame: Frame, camera: Camera, at: Spot, heading: Unit) {
  marks = if heading < 0 { "<o" } else if heading > 0 { "o>" } else { "oo" }
  style = Style { color: brass, background: indoors, bold: true, reverse: true }
  camera.put(edit frame, at, Look { marks, style })
}

pub fn draw_ghost(edit frame: Frame, camera: Camera, world: World, at: Spot) {
  // A ghost comes from a file, so it could be anywhere.
  if world.school.tile(at) is none { return }
  camera.put(edit frame, at, Look {
    marks: "°°",
    style: Style { color: indoors, background: mist },
  })
}

fn look_of(world: World, spot: Spot, tile: Tile, background: Color) -> Look {
  if world.touch(spot) is some(touch) and tile != :gate {
    if world.is_open(spot) { return ring_look(touch) }
    return jelly_look(touch, if tile == :floor { lime } else { raspberry }, tile == :floor)
  }

  (marks, color) = match tile {
    :air => ("  ", chalk)
    :wall => ("▓▓", brick)
    :grille => ("≡≡", steel)
    :floor => ("██", boards)
    :gate => ("╫╫", grass)
    :door(_) if world.is_open(spot) => ("┆┆", wood)
    :door(_) if world.is_holding_sound(spot) =>
      (if world.now % 4 < 2 { "▌▌" } else { "▐▐" }, raspberry)
    :door(_) => ("▐▌", wood)
  }

  Look { marks, style: Style { color, background } }
}

fn glow_of(touch: Touch) -> Color { glow[touch.ticks_ago * glow.size / soft_ticks] }

fn ring_look(touch: Touch) -> Look {
  is_front = touch.ticks_ago < straight_ticks
  style = Style { color: if is_front { white } else { glow[0] }, background: glow_of(touch) }
  Look { marks: if is_front { front_marks(touch.way) } else { "· " }, style }
}

table front_marks(way: Way) -> Str {
  :right                  => "))"
  :left                   => "(("
  :up                     => "‾‾"
  :down                   => "__"
  :up_right or :down_left => `\\`
  :up_left or :down_right => "//"
}

fn jelly_look(touch: Touch, flavor: Color, is_floor: Bool) -> Look {
  if touch.ticks_ago >= soft_ticks - setting_ticks {
    return Look { marks: "▒▒", style: Style { color: flavor, background: indoors } }
  }

  wobble = if is_floor { ["~≈", "≈~"] } else { ["()", ")("] }
  Look {
    marks: wobble[touch.ticks_ago / 3 % 2],
    style: Style { color: indoors, background: flavor },
  }
}
