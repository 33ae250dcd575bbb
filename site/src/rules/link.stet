// A plan's code is what follows "#" in its link. README.md gives the form. Links that have been
// sent have to go on working, so a different form needs a different first letter.
import codec
import ./chart { Chart, Edge, FieldCount, Join, Link, edges }
import ./plan { Name, Plan }
import ./seal

const form = "w"

pub fn code_of(plan: Plan) -> Text {
  claim seal.is_sealed(result)
  claim every c in result { c is '-' | '0'..='9' | 'a'..='z' }

  seal.sealed(form + codec.hex(masked(bytes_of(plan))))
}

pub fn plan_in(code: Str) -> Plan? {
  // No other text opens a plan, so no two open the same one.
  claim if result is some(plan) { code_of(plan) == code }

  plan = try unchecked_plan_in(code)
  if code_of(plan) == code { plan } else { none }
}

// Whoever opens a link walks in exactly the world that was sent, under the same name.
pub proof fn a_link_opens_what_was_sent(sent: Plan) { claim plan_in(code_of(sent)) == sent }

pub proof fn a_link_cut_short_opens_nothing(sent: Plan, code: Str) {
  require code.is_prefix_of(code_of(sent)) and code != code_of(sent)
  claim plan_in(code) is none

  seal.cutting_breaks_it(code_of(sent), code.size)
}

// `wrong` may be any character, of one byte or several.
pub proof fn a_wrong_character_opens_nothing(sent: Plan, at: Int, wrong: Str, code: Str) {
  require 0 <= at < code_of(sent).size and wrong.char_count() == 1
  require code == code_of(sent)[..at] + wrong + code_of(sent)[at + 1..] and code != code_of(sent)
  claim plan_in(code) is none

  if wrong.size == 1 { seal.one_change_breaks_it(code_of(sent), at, wrong[0]) }
}

fn unchecked_plan_in(code: Str) -> Plan? {
  if code.size < form.size + seal.size { return none }
  plan_from(masked(try codec.from_hex(code.bytes[form.size..code.size - seal.size])))
}

// This keeps the joins from a glance, and not from anyone who wants them. It's its own inverse.
fn masked(bytes: [u8]) -> List<u8> {
  List.filled_by(bytes.size, i => bytes[i] ^ (u8.wrap(i) *% 157 +% 91))
}

fn bytes_of(plan: Plan) -> List<u8> {
  count = plan.world.field_count()
  concat([[u8(count)], edges(count).map(edge => byte_of(plan.world.link(edge))), plan.name])
}

fn plan_from(bytes: [u8]) -> Plan? {
  count = try FieldCount.of(try bytes.first())
  name_at = 1 + 4 * count
  if bytes.size < name_at { return none }
  name = try Name.of(try bytes[name_at..].utf8())
  joins = edges(count).filter_map(edge => join_from(edge, bytes[1 + edge.number()]))
  Plan.of(name, Chart.of(count, joins))
}

fn byte_of(link: Link) -> u8 {
  u8(2 * link.to.number() + (if link.is_twisted { 1 } else { 0 }))
}

fn join_from(from: Edge, byte: u8) -> Join? {
  Join { from, to: try edges(chart.max_fields).get(byte / 2), is_twisted: byte % 2 == 1 }
}
