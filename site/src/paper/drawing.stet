// The picture of some squares, on which edges are joined by clicking two of them or by dragging.
import ../rules/chart { Edge, Field, FieldCount, Join, edges }
import ../rules/surface
import ../rules/threading
import ../rules/world { Pose, World }
import ../scene/vector { Vector, toward }
import ../words
import ./layout { coordinates }
import ./sketch { FieldSketch }
import ./twists

// The first `signs` squares are drawn in full, and the rest faintly. The corners are lettered with
// the posts of `glued`.
pub view Drawing(
  count: FieldCount,
  threads: [Join?],
  signs: Int,
  here: Field? = none,
  hint: Join? = none,
  glued: World? = none,
  is_in_ink: Bool = false,
  on.join: Join,
) {
  // `held` has been clicked, and is waiting for its partner.
  var held: Edge? = none
  var dragged: Edge? = none
  var pointer: Vector? = none

  live size = layout.size(count)

  fn join(from: Edge, to: Edge) {
    @held = none
    if from != to { on.join(Join { from, to }) }
  }

  fn on_paper(event: PointerEvent) -> Vector {
    Vector { x: event.x, y: event.y } * (@size.x / event.width)
  }

  fn drop(point: Vector) {
    from = @dragged.take() else return
    if layout.edge_near(count, point) is some(to) and to != from { join(from, to) }
  }

  <div
    class="drawing fields-{count}"
    on.pointermove={@pointer = on_paper(event)}
    on.pointerup={drop(on_paper(event))}
    on.pointerleave={
      @dragged = none
      @pointer = none
    }
    // If some text is selected, the browser would drag that in place of the thread.
    on.dragstart={event.prevent_default()}
    on.keydown.escape={
      // Otherwise the same key would close the board.
      if @held is not none { event.prevent_default() }
      @held = none
    }
  >
    <svg viewBox="0 0 {@size.x} {@size.y}" aria-hidden="true">
      for field in 0..count {
        <Square field={field} is_planted={field < signs} is_here={here == field}/>
      }
      for number, thread in threads key number {
        if thread is some(drawn) { <Thread join={drawn} number={number}/> }
      }
      if (if @dragged is none { @held } else { @dragged }) is some(from) and @pointer is some(end) {
        <path class="loose" d="M{coordinates(layout.gate(from))}L{coordinates(end)}"/>
      }
      if glued is some(map) { <Posts map={map}/> }
    </svg>
    for edge in edges(count) key edge.number() {
      number = threading.thread_at(threads, edge)
      <button
        class="edge plain ink-{number else -1}"
        class.joined={number is not none}
        class.hinted={hint?.from == edge or hint?.to == edge}
        style.left="{100.0 * layout.gate(edge).x / @size.x}%"
        style.top="{100.0 * layout.gate(edge).y / @size.y}%"
        aria-label={words.edge_name(edge)}
        aria-pressed={@held == edge}
        disabled={is_in_ink}
        on.pointerdown={if event.button == 0 { @dragged = edge }}
        on.click={if @held is some(from) { join(from, edge) } else { @held = edge }}
      >
        if number is some(index) { "{index + 1}" }
      </button>
    }
    // This comes last, so that nothing is painted over a twist.
    <svg class="twists" viewBox="0 0 {@size.x} {@size.y}" aria-hidden="true">
      <Twists count={count} threads={threads}/>
    </svg>
  </div>
}

view Square(field: Field, is_planted: Bool, is_here: Bool) {
  <g
    class="square"
    class.unplanted={not is_planted}
    class.here={is_here}
    transform="translate({coordinates(layout.middle(field))})"
  >
    <rect x="-50" y="-50" width={layout.square} height={layout.square}/>
    <g class="contents"><FieldSketch seen={Pose { field }}/></g>
  </g>
}

// Corners that meet when the edges are glued get the same letter.
view Posts(map: World) {
  live posts = surface.posts(map)

  for edge in edges(map.field_count()) key edge.number() {
    <g class="post" transform="translate({coordinates(layout.corner(edge))})">
      <circle r="9"/>
      <text y="4">{"abcdefghijklmnop"[@posts[edge.number()]..][..1]}</text>
    </g>
  }
}

view Thread(join: Join, number: Int) {
  live points = layout.route(join, number)

  <g class="thread ink-{number}">
    <path class="halo" d={layout.rounded(@points)}/>
    <path class="line" d={layout.rounded(@points)}/>
    <path class="arrows" d={arrowed(join.from, true) + arrowed(join.to, join.is_twisted)}/>
  </g>
}

view Twists(count: FieldCount, threads: [Join?]) {
  live marks = twists.marks(count, threads)

  for number, mark in @marks key number {
    <g class="thread ink-{number}">
      <path
        class="twist"
        d="M-10 -7L10 7V-7L-10 7z"
        transform="translate({coordinates(mark.spot)}) rotate({if mark.is_across { 0 } else { 90 }})"
      />
    </g>
  }
}

// An edge with two arrowheads on it. Joined edges are glued so that their arrows agree.
fn arrowed(edge: Edge, is_clockwise: Bool) -> Text {
  gate = layout.gate(edge)
  out = toward(edge.side)
  along = toward(edge.side.clockwise()) * (if is_clockwise { 1.0 } else { -1.0 })
  heads = [-27.0, 33.0].map(distance => {
    tip = gate + along * distance
    back = tip - along * 6.0
    "M{coordinates(back + out * 5.0)}L{coordinates(tip)}L{coordinates(back - out * 5.0)}"
  })

  "M{coordinates(gate - along * 47.0)}L{coordinates(gate + along * 47.0)}{heads.join("")}"
}
