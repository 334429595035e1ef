// A drawing of who matches whom. Each arrow points the way that a price travels.
import math
import ../../share/catalog { Store }
import ../../share/forecast { Plan, Quote }
import ../../share/money { dollars }
import ./box_name { font_size, name_lines }
import ./earnings { Earnings, earnings_of }

const box_width = 112.0
const line_height = 15.0

data Point { x: F64, y: F64 }

// The stores stand in a ring, and each has a box that's tall enough for the longest name.
data Ring { count: Int, box_height: F64 }

fn ring_of(stores: [Store]) -> Ring {
  most_lines = stores.map(store => name_lines(store.name).size).max() else 1
  Ring { count: stores.size, box_height: 29.0 + line_height * F64(most_lines) }
}

pub view MatchMap(plan: Plan, quotes: [Quote]) {
  live ring = ring_of(plan.stores)
  live size = @ring.size()

  <svg
    class="map"
    viewBox="0 0 {@size.x} {@size.y}"
    style.max-width="{@size.x}px"
    role="img"
    aria-label="How a price travels between the stores"
  >
    for to, store in plan.stores key store.id {
      for from, rival in plan.stores key rival.id {
        if store.rivals.has(rival.id) {
          chain = quotes[to].chain
          <Arrow
            from={@ring.place(from)}
            to={@ring.place(to)}
            box_height={@ring.box_height}
            is_used={chain.size > 1 and chain[chain.size - 2] == from}
            label="{store.name} matches {rival.name}"
          />
        }
      }
    }
    for at, row in earnings_of(plan, quotes) {
      <StoreBox row={row} center={@ring.place(at)} box_height={@ring.box_height}/>
    }
  </svg>
}

view StoreBox(row: Earnings, center: Point, box_height: F64) {
  live lines = name_lines(row.store)
  live top = 4.5 - line_height * F64(@lines.size) / 2.0

  <g class="box {row.cause.name}" transform="translate({center.x} {center.y})">
    <rect x={-box_width / 2.0} y={-box_height / 2.0} width={box_width} height={box_height} rx="9"/>
    <text font-size={font_size(@lines, box_width - 6.0, 14.0)}>
      for at, line in @lines key at {
        <tspan x="0" y={@top + line_height * F64(at)}>{line}</tspan>
      }
    </text>
    <text y={@top + line_height * F64(@lines.size) + 2.0} class="price">{dollars(row.price)}</text>
  </g>
}

view Arrow(from: Point, to: Point, box_height: F64, is_used: Bool, label: Str) {
  live start = edge_of_box(from, to, box_height)
  live tip = edge_of_box(to, from, box_height)
  live degrees = (to.y - from.y).atan2(to.x - from.x).to_degrees()

  <g class="arrow" class.used={is_used} aria-label={label}>
    <line x1={@start.x} y1={@start.y} x2={@tip.x} y2={@tip.y}/>
    <path d="M 2 0 L -9 -5 L -9 5 Z" transform="translate({@tip.x} {@tip.y}) rotate({@degrees})"/>
  </g>
}

// The ring grows with the number of boxes and their height, so that they never overlap.
fn Ring.size(self) -> Point {
  scale = max(1.0, F64(@count) / 6.5)
  Point { x: 440.0 * scale, y: (100.0 + 5.0 * @box_height) * scale }
}

// The first store is at the top.
fn Ring.place(self, position: Int) -> Point {
  Point { x: width, y: height } = @size()
  angle = math.tau * F64(position) / F64(@count)
  Point {
    x: width / 2.0 + (width - box_width - 4.0) / 2.0 * angle.sin(),
    y: height / 2.0 - (height - @box_height - 4.0) / 2.0 * angle.cos(),
  }
}

// Where a line from a box's center toward another point is just clear of the box.
fn edge_of_box(center: Point, toward: Point, box_height: F64) -> Point {
  (dx, dy) = (toward.x - center.x, toward.y - center.y)
  box_lengths = max(dx.abs() / (box_width / 2.0 + 6.0), dy.abs() / (box_height / 2.0 + 6.0))
  Point { x: center.x + dx / box_lengths, y: center.y + dy / box_lengths }
}
