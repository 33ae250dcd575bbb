// The drawing board on which a world is made, in the form that's saved.
import json { Json }
import unicode
import ./chart { Chart, Edge, FieldCount, Join, edges }
import ./plan { Name, Plan }
import ./surface { Surface, surface_of }
import ./threading
import ./world { World }

pub type Board {
  pub readonly field_count: FieldCount = 2,
  pub readonly threads: List<Join?> = [],
  // This is as it was typed, and may not be a good name.
  pub name: Text = "",
}

pub Board is Json

// What the joins on the board would make.
pub type Outlook = loose(edge_count: Int) | in_pieces | whole(World, Surface)

pub fn Board.new() -> Board { Board {} }

pub fn Board.chart(self) -> Chart { threading.chart_of(@field_count, @threads) }

pub fn Board.join(edit self, join: Join) {
  claim @name == old @name and @field_count == old @field_count
  claim @chart().is_after_joining((old self).chart(), join) and threading.show(@threads, @chart())

  @threads = threading.after_joining(@field_count, @threads, join)
}

pub fn Board.erase(edit self, edge: Edge) {
  claim @name == old @name and @field_count == old @field_count
  claim @chart().is_after_erasing((old self).chart(), edge) and threading.show(@threads, @chart())

  @threads = threading.after_erasing(@field_count, @threads, edge)
}

pub fn Board.resize(edit self, field_count: FieldCount) {
  claim @name == old @name and @field_count == field_count
  claim @chart().is_after_resizing((old self).chart()) and threading.show(@threads, @chart())

  @threads = threading.redrawn(@threads, @chart().resized(field_count))
  @field_count = field_count
}

pub fn Board.outlook(self) -> Outlook { outlook_of(@chart()) }

fn outlook_of(drawn: Chart) -> Outlook {
  claim (result is :loose(_)) == not drawn.is_complete()
  claim if result is :loose(count) {
    count == edges(drawn.field_count).count(edge => drawn.passage(edge) is none)
  }

  claim if World.of(drawn) is some(world) { (result == :in_pieces) == not world.can_be_toured() }
  claim if result is :whole(world, found) {
    world.chart == drawn and world.can_be_toured() and found == surface_of(world)
  }

  world = World.of(drawn)
    else return :loose(edges(drawn.field_count).count(edge => drawn.passage(edge) is none))
  if world.is_connected() { :whole(world, surface_of(world)) } else { :in_pieces }
}

pub fn Board.good_name(self) -> Name? {
  spec trimmed = unicode.trim(@name)
  claim if 1 <= trimmed.char_count() <= 30 { result == trimmed } else { result is none }

  Name.of(unicode.trim(@name))
}

// The world to walk in, once the name is good and the world is whole and in one piece.
pub fn Board.plan(self) -> Plan? {
  claim (result is not none)
    == (@good_name() is not none and World.of(@chart()) is some(world) and world.can_be_toured())
  claim if result is some(plan) { @good_name() == plan.name and plan.world.chart == @chart() }

  Plan.of(try @good_name(), @chart())
}
