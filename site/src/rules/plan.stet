// A plan is a world that someone has made or been sent, with its name. Two are equal just when they
// have the same name and the same joins, in whatever order those were drawn.
import unicode
import ./chart { Chart }
import ./link
import ./world { World }

// This counts Unicode code points.
pub const longest_name = 30

pub type Name = Text where 1 <= it.char_count() <= longest_name and unicode.trim(it) == it

pub type Plan { pub readonly name: Name, pub readonly world: World }
  // However a world arrives, every field can be reached.
  claim @world.can_be_toured()

// A plan is saved as its link's code, so one from a save passes the same checks as one from a link.
pub Plan is StandIn {
  fn stand_in(self) -> Text { link.code_of(self) }

  fn from_stand_in(take code: Text) -> Plan? { link.plan_in(code) }
}

pub fn Plan.of(name: Name, chart: Chart) -> Plan? {
  claim (result is not none) == (World.of(chart) is some(whole) and whole.can_be_toured())
  claim if result is some(plan) { plan.name == name and identical(plan.world.chart, chart) }

  world = try World.of(chart)
  if world.is_connected() { Plan { name, world } } else { none }
}
