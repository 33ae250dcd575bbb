// The things that stand in a field, as SVG paths, so that the canvas and the paper map can draw the
// same pictures. A field is 400 across, and its middle is at 0, 0.

pub const field_size = 400.0

// A shape with a `width` is a line, and any other is filled.
pub data Shape { color: Literal, path: Text, width: F64 = 0.0 }

const shadow: Literal = "#22381f38"
const stone: Literal = "#efe6d2"
const shaded_stone: Literal = "#d3c6aa"
const timber: Literal = "#5b4030"
const lit_window: Literal = "#f7bd4b"

pub fn oval(x: Int, y: Int, across: Int, down: Int) -> Text {
  half = "a{across} {down} 0 1 0"
  "M{x - across} {y}{half} {2 * across} 0{half} {-2 * across} 0z"
}

fn box(x: Int, y: Int, width: Int, height: Int) -> Text { "M{x} {y}h{width}v{height}h{-width}z" }

fn arch(x: Int, y: Int, radius: Int, height: Int) -> Text {
  "M{x - radius} {y}v{-height}a{radius} {radius} 0 0 1 {2 * radius} 0v{height}z"
}

// The village's sign stands in its fourth quarter, at the top right.
pub const village: List<Shape> =
  church() + cottage(-150, 108, "#b5533c") + cottage(-98, 152, "#c79a46") + mill()

pub fn church() -> List<Shape> {
  [
    Shape { color: shadow, path: oval(-98, -42, 62, 8) },
    Shape { color: stone, path: box(-114, -80, 68, 38) },
    Shape { color: "#5d6b82", path: "M-114 -78v-27h58l15 27z" },
    Shape { color: shaded_stone, path: box(-146, -118, 34, 76) },
    Shape { color: "#49566d", path: "M-150 -116l21 -50l21 50z" },
    Shape { color: timber, path: arch(-129, -42, 7, 14) },
    Shape {
      color: lit_window,
      path: arch(-99, -52, 4, 12) + arch(-80, -52, 4, 12) + arch(-61, -52, 4, 12),
    },
    Shape { color: "#fffdf5", path: oval(-129, -97, 10, 10) },
    Shape { color: timber, path: "M-129 -104v7h5", width: 2.0 },
  ]
}

// `x` and `y` are the bottom left corner.
fn cottage(x: Int, y: Int, roof: Literal) -> List<Shape> {
  [
    Shape { color: shadow, path: oval(x + 29, y, 36, 6) },
    Shape { color: "#8a5a44", path: box(x + 38, y - 62, 9, 16) },
    Shape { color: "#ffffff90", path: oval(x + 45, y - 68, 4, 3) + oval(x + 55, y - 73, 6, 4) },
    Shape { color: stone, path: box(x, y - 30, 56, 30) },
    Shape { color: roof, path: "M{x - 5} {y - 28}l12 -25h42l12 25z" },
    Shape { color: "#3f6b62", path: arch(x + 14, y, 6, 15) },
    Shape { color: lit_window, path: box(x + 31, y - 21, 15, 11) },
  ]
}

pub const mill_hub = (104.0, 90.0)

fn mill() -> List<Shape> {
  [
    Shape { color: shadow, path: oval(104, 158, 34, 7) },
    Shape { color: stone, path: "M80 158l10 -66h28l10 66z" },
    Shape { color: shaded_stone, path: "M115 158l-3 -66h6l10 66z" },
    Shape { color: "#7b4a37", path: arch(104, 94, 17, 2) },
    Shape { color: timber, path: arch(100, 158, 6, 13) },
  ]
}

// One of the mill's four sails, from its hub. They turn backward for someone who's mirrored.
pub const sail: List<Shape> = [
  Shape { color: "#fffaf0", path: box(0, -54, 15, 42) },
  Shape { color: timber, path: "M0 0v-55M0 -54h15v42h-15M0 -40h15M0 -26h15", width: 2.0 },
]

// What's kept in each meadow. The fog hides these, or there would be no need for signs.
pub const meadows: List<List<Shape>> = [
  sheep(-115, -100) + sheep(-85, 105) + sheep(105, 95),
  haystack(-105, -62) + haystack(-100, 145) + haystack(105, 140),
  apple_tree(-105, -55) + apple_tree(-100, 155) + apple_tree(105, 150),
]

fn sheep(x: Int, y: Int) -> List<Shape> {
  [
    Shape { color: shadow, path: oval(x, y + 32, 34, 6) },
    Shape { color: "#33302e", path: "M{x - 14} {y}v30M{x + 14} {y}v30", width: 6.0 },
    Shape { color: "#fffdf5", path: oval(x, y, 32, 19) + oval(x - 2, y - 2, 22, 23) },
    Shape { color: "#33302e", path: oval(x + 32, y - 8, 13, 9) },
  ]
}

fn haystack(x: Int, y: Int) -> List<Shape> {
  [
    Shape { color: shadow, path: oval(x, y, 44, 7) },
    Shape { color: "#e5bd58", path: "M{x - 36} {y}q-2 -52 36 -72q38 20 36 72z" },
    Shape {
      color: "#b98c30",
      path: "M{x - 18} {y - 10}l4 -22M{x + 16} {y - 14}l-4 -26",
      width: 4.0,
    },
  ]
}

fn apple_tree(x: Int, y: Int) -> List<Shape> {
  [
    Shape { color: shadow, path: oval(x, y, 34, 7) },
    Shape { color: timber, path: box(x - 6, y - 36, 12, 36) },
    Shape { color: "#4d8a45", path: oval(x, y - 60, 40, 34) },
    Shape {
      color: "#d9432f",
      path: oval(x - 18, y - 54, 6, 6) + oval(x + 2, y - 76, 6, 6) + oval(x + 20, y - 52, 6, 6),
    },
  ]
}

// The letters are lines and not text, so that they're lopsided whatever fonts there are.
const lettering: List<Shape> = [
  Shape { color: "#b3362a", path: "M-13 24V-24H3a12.5 12.5 0 0 1 0 25H-13M2 1L15 24", width: 9.0 },
  Shape { color: "#1f5fa8", path: "M-11 24V-24H16M-11 -1H9", width: 9.0 },
  Shape { color: "#1d7345", path: "M14 -17A19 24 0 1 0 17 13V3H3", width: 9.0 },
  Shape { color: "#7b3fa0", path: "M-4 -24H11V11a12.5 13 0 0 1 -25 1", width: 9.0 },
]

pub fn letter(index: Int) -> Shape { lettering[index] }

// A sign stands ahead and to the right of whoever planted it.
pub const sign_spot = (100.0, -112.0)

// This is drawn around the middle of its letter.
pub fn sign(index: Int) -> List<Shape> {
  [
    Shape { color: shadow, path: oval(0, 70, 24, 6) },
    Shape { color: timber, path: "M0 40V67", width: 9.0 },
    Shape { color: timber, path: "M-36 -38h72v76h-72z", width: 9.0 },
    Shape { color: "#fdf3d7", path: box(-36, -38, 72, 76) },
    letter(index),
  ]
}

// These lead up a lane, from the clearing to just short of the gate. They're dark on the pale
// earth, so that they show at night too.
pub const footprints: List<Shape> = [
  Shape {
    color: "#3b2616",
    path: List
      .filled_by(5, step => bootprint(if step % 2 == 0 { -8 } else { 8 }, -52 - 28 * step))
      .join(""),
  },
]

// `x` and `y` are the middle of the heel.
fn bootprint(x: Int, y: Int) -> Text { oval(x, y, 5, 5) + oval(x, y - 17, 7, 10) }

pub const lantern_spot = (19.0, 6.0)

// The lantern is always in the walker's right hand, as far as they can tell.
pub const walker: List<Shape> = [
  Shape { color: timber, path: "M-5 14v8M5 14v8", width: 5.0 },
  Shape { color: "#c8452f", path: "M-13 17q1 -28 13 -28t13 28q-13 4 -26 0z" },
  Shape { color: "#c8452f", path: "M6 -3l12 -1", width: 5.0 },
  Shape { color: "#f2cfa8", path: oval(0, -15, 8, 8) },
  Shape { color: "#2d3b45", path: oval(0, -19, 14, 4) + arch(0, -19, 7, 3) },
  Shape { color: "#2d3b45", path: "M19 -4v4M14 1h10v12h-10z", width: 2.0 },
  Shape { color: "#ffe27a", path: box(15, 2, 8, 10) },
]
