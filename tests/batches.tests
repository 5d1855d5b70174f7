// Draws a mix of random worlds, from a list of how many there should be of each sort.
import random
import ./rich_worlds { rich_world }
import ./worlds { World, crowded_world, random_world, with_favorites, with_spare_ports }

// Each is named after the function that draws it.
pub type Family = random | rich | crowded

pub data Batch { count: Size, family: Family, spare_ports: Bool = false, favorites: Bool = false }

pub fn draw(edit rng: random.Rng, batches: [Batch]) -> List<World> {
  batches.flat_map(batch => List.filled_by(batch.count, _ => batch.draw_one(edit rng)))
}

fn Batch.draw_one(self, edit rng: random.Rng) -> World {
  var world = match @family {
    :random => random_world(edit rng)
    :rich => rich_world(edit rng)
    :crowded => crowded_world(edit rng)
  }

  if @spare_ports { world = with_spare_ports(edit rng, world) }
  if @favorites { world = with_favorites(edit rng, world) }
  world
}

// As `draw` does, but every other world has so few steps that they often run out.
pub fn draw_half_starved(edit rng: random.Rng, batches: [Batch]) -> List<World> {
  var drawn = draw(edit rng, batches)
  for at in 0..drawn.size by 2 { drawn[at].limits.max_steps = rng.below(300) }
  drawn
}
