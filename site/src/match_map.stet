// A drawing of who matches whom. Each arrow points the way that a price travels.
import math
import ../../share/forecast { Plan, Quote }
import ../../share/money { dollars }
import ./earnings { Earnings, earnings_of }

const box_width = 112.0
const box_height = 44.0

data Point { x: F64, y: F64 }

pub view MatchMap(plan: Plan, quotes: [Quote]) {
  live count = plan.stores.size
  live size = map_size(@count)

  <svg
    class="map"
    viewBox="0 0 {@size.x} {@size.y}"
    style.max-width="{@size.x}px"
    role="img"
    aria-label="How a price travels between the stores"
  >
    for to, store in plan.stores key store.id {
      for from, rival in plan.stores key rival.id {
        if store.rivals.has(rival.id) {
          chain = quotes[to].chain
          <Arrow
            from={place(from, @count)}
            to={place(to, @count)}
            is_used={chain.size > 1 and chain[chain.size - 2] == from}
            label="{store.name} matches {rival.name}"
          />
        }
      }
    }
    for at, row in earnings_of(plan, quotes) { <StoreBox row={row} center={place(at, @count)}/> }
  </svg>
}

view StoreBox(row: Earnings, center: Point) {
  <g class="box {row.cause.name}" transform="translate({center.x} {center.y})">
    <rect x={-box_width / 2.0} y={-box_height / 2.0} width={box_width} height={box_height} rx="9"/>
    <text y="-3">{shortened(row.store)}</text>
    <text y="14" class="price">{dollars(row.price)}</text>
  </g>
}

view Arrow(from: Point, to: Point, is_used: Bool, label: Str) {
  live start = edge_of_box(from, to)
  live tip = edge_of_box(to, from)
  live degrees = (to.y - from.y).atan2(to.x - from.x).to_degrees()

  <g class="arrow" class.used={is_used} aria-label={label}>
    <line x1={@start.x} y1={@start.y} x2={@tip.x} y2={@tip.y}/>
    <path d="M 2 0 L -9 -5 L -9 5 Z" transform="translate({@tip.x} {@tip.y}) rotate({@degrees})"/>
  </g>
}

// The ring grows with the number of stores, so that their boxes never overlap.
fn map_size(count: Int) -> Point {
  scale = max(1.0, F64(count) / 6.5)
  Point { x: 440.0 * scale, y: 320.0 * scale }
}

// The stores stand in a ring, starting from the top.
fn place(position: Int, count: Int) -> Point {
  Point { x: width, y: height } = map_size(count)
  angle = math.tau * F64(position) / F64(count)
  Point {
    x: width / 2.0 + (width - box_width - 4.0) / 2.0 * angle.sin(),
    y: height / 2.0 - (height - box_height - 4.0) / 2.0 * angle.cos(),
  }
}

// Where a line from a box's center toward another point is just clear of the box.
fn edge_of_box(center: Point, toward: Point) -> Point {
  (dx, dy) = (toward.x - center.x, toward.y - center.y)
  box_lengths = max(dx.abs() / (box_width / 2.0 + 6.0), dy.abs() / (box_height / 2.0 + 6.0))
  Point { x: center.x + dx / box_lengths, y: center.y + dy / box_lengths }
}

fn shortened(name: Str) -> Text {
  if name.char_count() <= 12 { Text(name) } else { "{name.first_bytes(11)}…" }
}
