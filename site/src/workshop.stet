// The drawing board, on which a world is made.
import storage
import ./dialogs
import ./model/model { Model }
import ./paper/drawing { Drawing }
import ./paper/joins { Joins }
import ./paper/reasons { Reasons }
import ./rules/board { Board, Outlook }
import ./rules/chart { FieldCount, Join }
import ./rules/plan { longest_name }
import ./travel

const sizes: List<FieldCount> = [1, 2, 3, 4]

// The board is saved apart from the game, so that nothing done on it can touch a walk or a map.
live saved = storage.slot("board", Board())
live board = @saved.value

fn join(drawn: Join) { @saved.change(it => it.join(drawn)) }

pub view Workshop() {
  live outlook = @board.outlook()

  <dialogs.Frame heading="Make a world" class="workshop" aria-label="Make a world">
    if @saved.is_unreadable and @saved.found is none {
      <p role="alert">"Your saved board couldn't be read, so this is a new one."</p>
    }
    <div class="halves">
      <div class="half"><Sheet outlook={@outlook}/></div>
      <div class="half">
        <p id="outlook" role="status">{sentence_for(@outlook)}</p>
        if @outlook is :whole(world, found) {
          <Model key={found.name} class="model" surface={found}/>
          <Reasons world={world} found={found} sheet="the board"/>
        }
        <Departure outlook={@outlook}/>
      </div>
    </div>
  </dialogs.Frame>
}

view Sheet(outlook: Outlook) {
  <div class="segmented" role="group" aria-label="Squares">
    for size in sizes {
      <button
        aria-pressed={@board.field_count == size}
        on.click={@saved.change(it => it.resize(size))}
      >
        {size.with_noun("square", "squares")}
      </button>
    }
  </div>

  // The key lets go of a selected edge, whose square may have gone.
  <Drawing
    key={@board.field_count}
    count={@board.field_count}
    threads={@board.threads}
    signs={@board.field_count}
    glued={if outlook is :whole(world, _) { copy world } else { none }}
    on.join={join(value)}
  />
  <Joins
    threads={@board.threads}
    on.join={join(value)}
    on.erase={@saved.change(it => it.erase(value))}
  />
}

view Departure(outlook: Outlook) {
  live plan = @board.plan()

  <form on.submit={if @plan is some(ready) { travel.walk_in(ready) }}>
    <label>
      "Name"
      <input
        autocomplete="off"
        aria-describedby="hindrance"
        value={@board.name}
        on.input={@saved.change(it => it.name = copy value)}
      />
    </label>
    <button class="primary" aria-describedby="hindrance" disabled={@plan is none}>
      "Walk in it"
    </button>
    <p id="hindrance">{hindrance(outlook, @board.good_name() is not none)}</p>
  </form>
}

// Why the world can't be walked in yet, if it can't.
fn hindrance(outlook: Outlook, has_good_name: Bool) -> Text {
  of_joins = match outlook {
    :loose(_) => "Join every edge first. "
    :in_pieces => "Join the pieces into one first. "
    :whole(_, _) => ""
  }

  if has_good_name {
    of_joins
  } else {
    "{of_joins}It needs a name of 1 to {longest_name} characters."
  }
}

fn sentence_for(outlook: Outlook) -> Text {
  match outlook {
    :loose(edge_count) => "{edge_count} edges still need a partner."
    :in_pieces => "This falls into separate pieces."
    :whole(_, found) => "This would be {found.title}."
  }
}
