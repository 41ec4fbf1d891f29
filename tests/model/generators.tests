// Random steps, for histories that are longer than the generated lists.

import random
import ./model { Action, Choice, Family, Filter, Key, Request, Step, Tag }

pub fn random_tag(edit rng: random.Rng) -> Tag { Tag.all[rng.below(Tag.all.size)] }

pub fn random_tags(edit rng: random.Rng) -> List<Tag> {
  List.filled_by(rng.below(3), _ => random_tag(edit rng))
}

pub fn random_filter(edit rng: random.Rng, depth: Int) -> Filter {
  if depth == 0 { return :has(random_tag(edit rng)) }
  left = random_filter(edit rng, depth - 1)
  right = random_filter(edit rng, rng.below(depth))
  match rng.below(4) {
    0 => :both(left, right)
    1 => :either(left, right)
    2 => :lacks(right)
    else => right
  }
}

// Rules are withdrawn more often than they're added, or soon every tag would imply every other.
pub fn random_step(edit rng: random.Rng) -> Step {
  key = rng.below(4)
  family = Family.all[rng.below(Family.all.size)]
  tag = random_tag(edit rng)
  other = random_tag(edit rng)
  match rng.below(17) {
    0 | 1 => :tag(key, [tag])
    2 | 3 => :set_tags(key, [tag, other])
    4 | 5 => :untag(key, tag)
    6 => :remove(key)
    7 | 8 => :imply(tag, other)
    9 => :exclude(family, [tag, other])
    10 | 11 => :remove_from_family(family, tag)
    12 => :rename_tag(tag, other)
    else => :remove_implication(tag, other)
  }
}

pub fn random_action(edit rng: random.Rng) -> Action {
  choice: Choice = if rng.below(2) == 0 {
    :matching(random_filter(edit rng, 2))
  } else {
    :keys(List<Key>.filled_by(rng.below(6), _ => rng.below(4)))
  }

  request = Request {
    choice,
    drop: random_tags(edit rng),
    move_to: random_tags(edit rng),
    attach: random_tags(edit rng),
  }

  match rng.below(6) {
    0 | 1 => :edit_items(request)
    2 => :undo(u8(rng.below(8)))
    else => :step(random_step(edit rng))
  }
}
