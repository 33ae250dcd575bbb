// How we know which surface a world is. An accepted map and the board both show this.
import ../rules/surface { Surface, mirroring_walk, post_count }
import ../rules/world { World }
import ../words

// `sheet` is what the posts are lettered on.
pub view Reasons(world: World, found: Surface, sheet: Str) {
  <ol class="reasons" aria-label="How we know">
    <li>
      "{counting(world, sheet)} " <strong>{euler_sum(world)}</strong>
    </li>
    <li>{sidedness(world)}</li>
    <li>{conclusion(found)}</li>
  </ol>
}

fn counting(world: World, sheet: Str) -> Text {
  fields = world.field_count()
  posts = post_count(world)
  "Glue the edges, and the {4 * fields} corners meet at {posts.with_noun("post", "posts")}, lettered on {sheet}."
}

fn euler_sum(world: World) -> Text {
  posts = post_count(world).with_noun("post", "posts")
  joins = world.chart.joins().size.with_noun("join", "joins")
  fields = world.field_count().with_noun("field", "fields")
  "{posts} − {joins} + {fields} = {signed(surface.euler_number(world))}"
}

fn sidedness(world: World) -> Text {
  steps = mirroring_walk(world)
    else return "No walk brings you home mirrored, so the world has two sides."
  "Start with the R upright and walk {steps.map(step => words.way(step)).join(", ")}. You come home mirrored, so the world has only one side."
}

fn conclusion(found: Surface) -> Text {
  sides = if found.is_two_sided() { "two sides" } else { "one side" }
  "The only closed surface with {sides} and a count of {signed(found.euler_number())} is {found.title}."
}

fn signed(number: Int) -> Text {
  if number < 0 { "−{-number}" } else { "{number}" }
}
