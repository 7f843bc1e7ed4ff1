// One loop, drawn as pawns around a track. Each sends their game along the arrow to the next.
import extra/zoomable { Zoomable }
import ../../src/trades { Parcel }
import ./track { Track, radius }

const width = 560.0
const margin = 72.0
const label_distance = 30.0

const pawn = "M0-15a5.5 5.5 0 0 1 5.3 7C10-6.5 15-4.5 15-1.5c0 2.5-4 3-7.5 2.5C9 5 13 10 13 13q0 1-2 1H4L0 8l-4 6h-7q-2 0-2-1c0-3 4-8 5.5-12C-11 1.5-15 1-15-1.5c0-3 5-5 9.7-6.5A5.5 5.5 0 0 1 0-15z"

pub view LoopDiagram(label: Str, parcels: List<Parcel>) {
  <Zoomable label={label} class="felt"><LoopDrawing parcels={parcels}/></Zoomable>
}

pub view LoopDrawing(parcels: List<Parcel>) {
  live course = Track(parcels.size)
  live reach = radius + @course.straight / 2.0

  <svg
    viewBox="{-width / 2.0} {-@reach - margin} {width} {2.0 * (@reach + margin)}"
    role="img"
    aria-label={parcels.map(describe).join(" ")}
  >
    <rect
      class="track"
      x={-radius}
      y={-@reach}
      width={2.0 * radius}
      height={2.0 * @reach}
      rx={radius}
    />
    for index, parcel in parcels { <Stop course={@course} index={index} parcel={parcel}/> }
  </svg>
}

view Stop(course: Track, index: Int, parcel: Parcel) {
  live spot = course.stop(index)
  live arrow = course.arrow(index)
  live words = course.stop(index, outward: label_distance)

  // A loop of odd length has a stop at the very bottom, whose label goes under it.
  live is_at_bottom = @spot.x.abs() < 1.0
  live side = if @is_at_bottom { 0.0 } else if @spot.x < 0.0 { -1.0 } else { 1.0 }
  live label_x = @spot.x + @side * label_distance
  live baseline = if @is_at_bottom { @words.y + 8.0 } else { @words.y - 3.0 }

  <g
    class="stop"
    class.mine={parcel.is_from_me}
    class.left={@spot.x < 0.0}
    class.bottom={@is_at_bottom}
  >
    <path
      class="arrow"
      d="M-6-7L7 0L-6 7z"
      transform="translate({@arrow.x.round()} {@arrow.y.round()}) rotate({@arrow.heading.round()})"
    />
    <circle cx={@spot.x} cy={@spot.y} r="20"/>
    <path
      class="pawn color-{pawn_color(parcel.sender)}"
      d={pawn}
      transform="translate({@spot.x} {@spot.y}) scale(0.82)"
    />
    <text class="who" x={@label_x} y={@baseline}>
      if parcel.is_from_me { "You" } else { {shortened(parcel.sender, 16)} }
    </text>
    <text class="what" x={@label_x} y={@baseline + 17.0}>{shortened(parcel.game.title, 21)}</text>
  </g>
}

fn describe(parcel: Parcel) -> Text {
  "{parcel.sender} sends {parcel.game.title} to {parcel.recipient}."
}

// A collector has the same color in every loop.
fn pawn_color(name: Str) -> Int { name.bytes.sum(byte => Int(byte)) % 6 }

// Text in a drawing can't wrap. The table under the diagrams has it in full.
fn shortened(text: Str, most: Int) -> Text {
  if text.char_count() <= most { return text }
  var start = ""
  for letter in text.chars {
    if start.char_count() < most - 1 { start.push_char(letter) }
  }

  "{start.trim()}…"
}

expect shortened("Orléans", 7) == "Orléans" and shortened("Orléans", 5) == "Orlé…"
