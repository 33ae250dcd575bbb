// Whether the device asks for less motion. If so, things jump to their places and nothing drifts.
pub fn is_reduced() -> Bool { Window.matches_media("(prefers-reduced-motion: reduce)") }
