// The drawing board, on which a world is made.
import storage
import widgets/dialog
import ./model/model { Model }
import ./paper/drawing { Drawing }
import ./paper/findings { Reasons }
import ./paper/joins { Joins }
import ./rules/board { Board, Outlook }
import ./rules/chart { FieldCount, Join }

const sizes: List<FieldCount> = [1, 2, 3, 4]

// The board is saved apart from the game, so that nothing done on it can touch a walk or a map.
live saved = storage.slot("board", Board())
live board = @saved.value

pub var is_open = false

pub fn open() { @is_open = true }

pub fn close() { @is_open = false }

fn join(drawn: Join) { @saved.change(it => it.join(drawn)) }

pub view Workshop() {
  live outlook = @board.outlook()

  <dialog.Dialog class="workshop light" aria-label="Make a world" on.close={close()}>
    <header>
      <h2>"Make a world"</h2>
      <button class="ghost small" on.click={close()}>"Close"</button>
    </header>
    if @saved.is_unreadable and @saved.found is none {
      <p role="alert">"Your saved board couldn't be read, so this is a new one."</p>
    }
    <div class="halves">
      <div class="half"><Sheet outlook={@outlook}/></div>
      <div class="half">
        <p id="outlook" role="status">{sentence_for(@outlook)}</p>
        if @outlook is :whole(world, found) {
          <Model key={found.name} class="model" surface={found}/>
          <Reasons world={world} found={found} sheet="the board"/>
        }
      </div>
    </div>
  </dialog.Dialog>
}

view Sheet(outlook: Outlook) {
  <div class="segmented" role="group" aria-label="Squares">
    for size in sizes {
      <button
        aria-pressed={@board.field_count == size}
        on.click={@saved.change(it => it.resize(size))}
      >
        {size.with_noun("square", "squares")}
      </button>
    }
  </div>

  // The key lets go of a selected edge, whose square may have gone.
  <Drawing
    key={@board.field_count}
    count={@board.field_count}
    threads={@board.threads}
    signs={@board.field_count}
    glued={if outlook is :whole(world, _) { copy world } else { none }}
    on.join={join(value)}
  />
  <Joins
    threads={@board.threads}
    on.join={join(value)}
    on.erase={@saved.change(it => it.erase(value))}
  />
}

fn sentence_for(outlook: Outlook) -> Text {
  match outlook {
    :loose(edge_count) => "{edge_count} edges still need a partner."
    :in_pieces => "This falls into separate pieces."
    :whole(_, found) => "This would be {found.title}."
  }
}
