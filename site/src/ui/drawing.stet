// Draws paper and ink. A square is ten units wide.
import ../level { Ink, Spot }
import ../picture { Picture }

table outline(ink: Ink) -> Str {
  :ring    => "M5 1.9a3.1 3.1 0 0 0 0 6.2a3.1 3.1 0 0 0 0-6.2zM5 3.5a1.5 1.5 0 0 1 0 3a1.5 1.5 0 0 1 0-3z"
  :diamond => "M5 1.5Q6.4 3.6 8.5 5Q6.4 6.4 5 8.5Q3.6 6.4 1.5 5Q3.6 3.6 5 1.5z"
  :clover  => "M3.7 3.7a1.4 1.4 0 1 1 2.6 0a1.4 1.4 0 1 1 0 2.6a1.4 1.4 0 1 1-2.6 0a1.4 1.4 0 1 1 0-2.6z"
  :cross   => "M3.2 2L5 3.8L6.8 2L8 3.2L6.2 5L8 6.8L6.8 8L5 6.2L3.2 8L2 6.8L3.8 5L2 3.2z"
}

// The style sheet's --square sets how large it's drawn.
pub view Drawing(picture: Picture) {
  <svg
    class="drawing"
    aria-hidden="true"
    viewBox="0 0 {10 * picture.width} {10 * picture.height}"
    style.--columns={picture.width}
    style.--rows={picture.height}
  >
    <rect class="front" width="100%" height="100%"/>
    <path class="back" d={from_each(picture.backs, "h10v10h-10z")}/>
    <path class="grid" d={grid_lines(picture)}/>
    <path
      class="edges"
      d={from_each(picture.left_edges, "v10") + from_each(picture.top_edges, "h10")}
    />
    for blot in picture.blots key blot.spot {
      <g
        class="blot {blot.ink.name}"
        class.faint={blot.is_hidden}
        transform="translate({10 * blot.spot.x} {10 * blot.spot.y})"
      >
        <Glyph ink={blot.ink} has_met={blot.has_met}/>
      </g>
    }
  </svg>
}

// One mark by itself, with no paper.
pub view Emblem(ink: Ink, has_met: Bool) {
  <svg class="emblem {ink.name}" aria-hidden="true" viewBox="0 0 10 10">
    <Glyph ink={ink} has_met={has_met}/>
  </svg>
}

// A mark that has met its match is drawn in reverse, like a seal.
view Glyph(ink: Ink, has_met: Bool) {
  if has_met {
    <rect class="seal" x="0.7" y="0.7" width="8.6" height="8.6" rx="1.6"/>
  }
  <path d={outline(ink)}/>
}

// Draws the same strokes from the top left corner of each square.
fn from_each(spots: [Spot], strokes: Str) -> Text {
  spots.map(spot => "M{10 * spot.x} {10 * spot.y}{strokes}").join("")
}

fn grid_lines(picture: Picture) -> Text {
  var path = ""
  for x in 1..picture.width { path.add("M{10 * x} 0v{10 * picture.height}") }
  for y in 1..picture.height { path.add("M0 {10 * y}h{10 * picture.width}") }
  path
}
