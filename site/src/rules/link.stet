// A plan's code is what follows "#" in its link. README.md gives the form. Links that have been
// sent have to go on working, so a different form needs a different first letter.
import codec
import ./chart { Chart, Edge, FieldCount, Join, Passage, edges }
import ./plan { Name, Plan }
import ./seal
import ./world { World, equal_worlds_have_the_same_tours }

const form = "w"

pub fn code_of(plan: Plan) -> Text {
  claim seal.is_sealed(result)
  claim every c in result { c is '-' | '0'..='9' | 'a'..='z' }

  bytes = masked(bytes_of(plan))
  proof codec.hex_digits_match_bytes(bytes)
  seal.sealed(form + codec.hex(bytes))
}

pub fn plan_in(code: Str) -> Plan? {
  // No other text opens a plan, so no two open the same one.
  claim if result is some(plan) { code_of(plan) == code }

  plan = try unchecked_plan_in(code)
  if code_of(plan) == code { plan } else { none }
}

// Whoever opens a link walks in exactly the world that was sent, under the same name.
pub proof fn a_link_opens_what_was_sent(sent: Plan) {
  claim if plan_in(code_of(sent)) returns opened { opened == sent }

  bytes = bytes_of(sent)
  prove masked(masked(bytes)) == bytes
  prove every opened: Plan {
    if opened == sent { code_of(opened) == code_of(sent) }
  } by {
    if opened == sent { equal_plans_have_one_code(opened, sent) }
  }
}

// The order in which the joins were drawn makes no difference.
pub proof fn equal_plans_have_one_code(one: Plan, other: Plan) {
  require one == other
  claim code_of(one) == code_of(other)

  prove bytes_of(one) == bytes_of(other)
}

pub proof fn each_plan_has_its_own_code(one: Plan, other: Plan) {
  require code_of(one) == code_of(other)
  claim one == other

  its_bytes_are_in_the_code(one)
  its_bytes_are_in_the_code(other)
}

proof fn its_bytes_are_in_the_code(plan: Plan) {
  claim codec.hex_decoded(code_of(plan)[form.size..code_of(plan).size - seal.size]) is some(bytes)
    and masked(bytes) == bytes_of(plan)

  prove code_of(plan)[form.size..code_of(plan).size - seal.size]
    == codec.hex(masked(bytes_of(plan)))
}

pub proof fn a_link_cut_short_opens_nothing(sent: Plan, code: Str) {
  require code.is_prefix_of(code_of(sent)) and code != code_of(sent)
  claim plan_in(code) is none

  // A code's only hyphen is ninth from its end, and a cut moves it or loses it.
  seal.cutting_breaks_it(code_of(sent), code.size)
}

// `wrong` may be any character, of one byte or several.
pub proof fn a_wrong_character_opens_nothing(sent: Plan, at: Int, wrong: Str, code: Str) {
  require 0 <= at < code_of(sent).size and wrong.char_count() == 1
  require code == code_of(sent)[..at] + wrong + code_of(sent)[at + 1..] and code != code_of(sent)
  claim plan_in(code) is none

  if wrong.size == 1 { seal.one_change_breaks_it(code_of(sent), at, wrong[0]) }
}

fn unchecked_plan_in(code: Str) -> Plan? {
  if code.size < form.size + seal.size { return none }
  plan_from(masked(try codec.from_hex(code.bytes[form.size..code.size - seal.size])))
}

// This keeps the joins from a glance, and not from anyone who wants them. It's its own inverse.
fn masked(bytes: [u8]) -> List<u8> {
  List.filled_by(bytes.size, i => bytes[i] ^ (u8.wrap(i) *% 157 +% 91))
}

// The number of fields, then where each edge leads, and then the name.
spec fn spell(bytes: [u8], plan: Plan) -> Bool {
  count = plan.world.field_count()
  bytes.size == 1 + 4 * count + plan.name.size
    and bytes[0] == count
    and bytes[1 + 4 * count..] == plan.name
    and spell_passages(bytes[1..1 + 4 * count], plan.world)
}

spec fn spell_passages(passages: [u8], world: World) -> Bool {
  passages == edges(world.field_count()).map(edge => byte_of(world.passage(edge)))
}

fn bytes_of(plan: Plan) -> List<u8> {
  claim spell(result, plan)

  count = plan.world.field_count()
  concat([[u8(count)], edges(count).map(edge => byte_of(plan.world.passage(edge))), plan.name])
}

fn plan_from(bytes: [u8]) -> Plan? {
  claim every plan: Plan {
    if spell(bytes, plan) { result == plan }
  }

  count = try FieldCount.of(try bytes.first())
  name_at = 1 + 4 * count
  if bytes.size < name_at { return none }
  name = try Name.of(try bytes[name_at..].utf8())
  drawn = chart_from(count, bytes[1..name_at])
  prove every plan: Plan {
    if spell(bytes, plan) { name == plan.name and drawn == plan.world.chart }
  }

  found = Plan.of(name, drawn)
  prove every plan: Plan {
    if spell(bytes, plan) { found is not none }
  } by {
    if spell(bytes, plan) {
      prove drawn.is_complete()
      if World.of(drawn) is some(world) { equal_worlds_have_the_same_tours(plan.world, world) }
    }
  }

  found
}

fn chart_from(count: FieldCount, passages: [u8]) -> Chart {
  require passages.size == 4 * count
  claim every world: World {
    if world.field_count() == count and spell_passages(passages, world) { result == world.chart }
  }

  joins = edges(count).filter_map(edge => join_from(edge, passages[edge.number()]))
  drawn = Chart.of(count, joins)
  prove every world: World {
    if world.field_count() == count and spell_passages(passages, world) { drawn == world.chart }
  } by {
    if world.field_count() == count and spell_passages(passages, world) {
      prove every join in joins { world.chart.has(join) }
    }
  }

  drawn
}

fn byte_of(passage: Passage) -> u8 {
  u8(2 * passage.to.number() + (if passage.is_twisted { 1 } else { 0 }))
}

fn join_from(from: Edge, byte: u8) -> Join? {
  claim every passage: Passage {
    if byte == byte_of(passage) {
      result == Join { from, to: passage.to, is_twisted: passage.is_twisted }
    }
  }

  Join { from, to: try edges(chart.max_fields).get(byte / 2), is_twisted: byte % 2 == 1 }
}
