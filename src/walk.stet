// Follows a layout to find the shape of one record.

part proofs/walk

import ./items { Block, Item, Overlay, Repeat }
import ./problems { Problem }
import ./samples { Cursor, Sample, after, after_all, plus }
import ./scopes { Scope }
import ./shapes { Place, Shape }
import ./values { Value }

type Walk { shape: Shape, scope: Scope = Scope.new() }

// `value_of` is asked for each count and type code that the shape depends on.
pub fn shape_of(root: Block, value_of: fn(Place) -> Value fails Problem) -> Shape fails Problem {
  from root
  proved require root.is_sound()

  // It finds the one shape that follows the layout, for any record that has those values.
  claim every sample: Sample {
    if is_guided(sample, value_of) {
      if succeeds {
        sample.follows(root) == identical(sample.shape, result)
      } else {
        not sample.follows(root) or is_turned_away(sample, value_of)
      }
    }
  }

  claim if succeeds { sample_by(result, value_of).follows(root) }

  var walk = Walk { shape: Shape.new() }
  walk.block(root, "", value_of)
  walk.shape
}

fn Walk.block(edit self, block: Block, prefix: Str, value_of: fn(Place) -> Value fails Problem)
    fails Problem {
  from block
  proved require block.is_sound()

  claim (old @shape).leads_to(@shape)
  claim if succeeds {
    @scope == old @scope and @shape.end() == after_all((old @shape).end(), block.items)
  }

  claim every sample: Sample {
    expected = sample.after_items(block, 0, prefix, (old self).cursor())
    @went_as(expected, old self, succeeds, sample, value_of)
  }

  start = @scope.start_of_block()
  for i, item in block.items {
    invariant @shape.end() == after_all((old @shape).end(), block.items[..i])
    invariant every sample: Sample {
      if is_guided(sample, value_of) and (old self).is_on_way_to(sample) {
        sample.after_items(block, 0, prefix, (old self).cursor())
          == if @is_on_way_to(sample) {
            sample.after_items(block, i, prefix, @cursor())
          } else {
            none
          }
      }
    }

    @item(item, prefix, value_of)
  }

  @scope.end_block(start)
}

fn Walk.item(edit self, item: Item, prefix: Str, value_of: fn(Place) -> Value fails Problem)
    fails Problem {
  from item
  proved require item.is_sound()

  claim (old @shape).leads_to(@shape)
  claim if succeeds {
    @shape.end() == after((old @shape).end(), item) and @scope.is_past(item, old @scope, old @shape)
  }

  claim every sample: Sample {
    expected = sample.after_item(item, prefix, (old self).cursor())
    @went_as(expected, old self, succeeds, sample, value_of)
  }

  match item {
    :field(name, format) => @scope.add_field(edit @shape, "{prefix}{name}", format)
    :filler(size) => @shape.add_filler(size)
    :repeat(repeat) => @repeat(repeat, prefix, value_of)
    :overlay(overlay) => @overlay(overlay, prefix, value_of)
  }
}

fn Walk.repeat(edit self, repeat: Repeat, prefix: Str, value_of: fn(Place) -> Value fails Problem)
    fails Problem {
  from repeat
  proved require Item.repeat(repeat).is_sound()

  claim (old @shape).leads_to(@shape)
  claim if succeeds {
    @scope == old @scope and @shape.end() == after((old @shape).end(), :repeat(repeat))
  }

  claim every sample: Sample {
    expected = sample.after_item(:repeat(repeat), prefix, (old self).cursor())
    @went_as(expected, old self, succeeds, sample, value_of)
  }

  var used: Size = repeat.slots
  if repeat.count is some(control) {
    place = @scope.place_of(control, @shape)
    used = repeat.groups_for(value_of(place)) else fail :bad_count(place.name)
  }

  start = @shape.size
  for number in 1..used + 1 {
    invariant (old @shape).leads_to(@shape) and @scope == old @scope
    invariant @shape.end() == plus((old @shape).end(), (number - 1) * repeat.group.size)
    invariant every sample: Sample {
      if is_guided(sample, value_of) and (old self).is_on_way_to(sample) {
        sample.after_groups(repeat, 1, used, prefix, (old self).cursor())
          == if @is_on_way_to(sample) {
            sample.after_groups(repeat, number, used, prefix, @cursor())
          } else {
            none
          }
      }
    }

    @block(repeat.group, "{prefix}{repeat.name}[{number}].", value_of)
  }

  if repeat.is_elastic {
    @shape.mark_elastic(start)
  } else {
    @shape.pad(start, repeat.slots * repeat.group.size)
  }
}

fn Walk.overlay(
  edit self,
  overlay: Overlay,
  prefix: Str,
  value_of: fn(Place) -> Value fails Problem,
) fails Problem {
  from overlay
  proved require Item.overlay(overlay).is_sound()

  claim (old @shape).leads_to(@shape)
  claim if succeeds {
    @scope == old @scope and @shape.end() == after((old @shape).end(), :overlay(overlay))
  }

  claim every sample: Sample {
    expected = sample.after_item(:overlay(overlay), prefix, (old self).cursor())
    @went_as(expected, old self, succeeds, sample, value_of)
  }

  place = @scope.place_of(overlay.type_code, @shape)
  reading = overlay.reading_for(value_of(place)) else fail :unknown_code(place.name)

  start = @shape.size
  @block(reading.block, "{prefix}{reading.name}.", value_of)
  @shape.pad(start, overlay.size)
}
