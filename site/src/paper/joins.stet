// The list of a drawing's joins, where each is twisted or rubbed out.
import icons { Icon }
import ../rules/chart { Edge, Join }
import ../words

pub view Joins(threads: [Join?], on.join: Join, on.erase: Edge) {
  if threads.is_empty() {
    <p class="tip">"To join two edges, click their dots, or drag from one to the other."</p>
  }
  <ul class="joins" aria-label="Joins" tabindex="-1">
    for number, thread in threads key number {
      // A gap stays where a join was rubbed out, so that a double click doesn't take the next one
      // too.
      if thread is some(join) {
        <JoinRow join={join} number={number} on.join={on.join(value)} on.erase={on.erase(value)}/>
      } else {
        <li aria-hidden="true"></li>
      }
    }
  </ul>
}

view JoinRow(join: Join, number: Int, on.join: Join, on.erase: Edge) {
  <li class="ink-{number}">
    <span class="bead">"{number + 1}"</span>
    <span class="ends">
      <span>{words.edge_name(join.from)}</span>" "<span>{words.edge_name(join.to)}</span>
    </span>
    <button
      class="small toggle"
      aria-label="Twist join {number + 1}"
      aria-pressed={join.is_twisted}
      on.click={on.join(Join { ..join, is_twisted: not join.is_twisted })}
    >
      "Twist"
    </button>
    <button
      class="small ghost icon"
      aria-label="Rub out join {number + 1}"
      on.click={on.erase(join.from)}
    >
      <Icon name={icons.x}/>
    </button>
  </li>
}
