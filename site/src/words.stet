// The page's sentences about what the walker sees.
import ./rules/chart { Edge }
import ./rules/facing { Side }
import ./rules/outing { letters }
import ./rules/world { Pose }

pub table way(direction: Side) -> Str {
  :top    => "up"
  :right  => "right"
  :bottom => "down"
  :left   => "left"
}

pub table look_of(is_mirrored: Bool, top: Side) -> Str {
  false | :top    => "upright"
  false | :right  => "sideways, with its top to the right"
  false | :bottom => "upside down"
  false | :left   => "sideways, with its top to the left"
  true  | :top    => "upright but mirrored"
  true  | :right  => "mirrored and sideways, with its top to the right"
  true  | :bottom => "mirrored and upside down"
  true  | :left   => "mirrored and sideways, with its top to the left"
}

pub fn sighting(seen: Pose?) -> Text {
  sign = seen else return "A meadow with no sign."
  place = if sign.field == 0 { "The village" } else { "A meadow" }
  "{place}. The {letters[sign.field]} is {look_of(sign.facing.is_mirrored, sign.facing.top)}."
}

pub fn edge_name(edge: Edge) -> Text { "{letters[edge.field]} {edge.side.name}" }
