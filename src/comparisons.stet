// Proves what water, roots and props do to a whole slab, by comparing two surveys of the same
// ground.
part of stability

// Whether both are the same slab with the same drive, or neither is one, and `weak` has no more
// grip.
pub spec fn is_no_stronger(weak: Slab?, strong: Slab?) -> Bool {
  opaque
  match (weak, strong) {
    (some(a), some(b)) => a.head == b.head
      and a.toe == b.toe
      and a.forces.drive == b.forces.drive
      and grip_of(a.forces) <= grip_of(b.forces)
    (none, none) => true
    else => false
  }
}

// Whether `weak` has at least as much water, and no roots or prop that `strong` lacks.
spec fn holds_no_better(weak: Borehole, strong: Borehole) -> Bool {
  weak.height == strong.height
    and weak.water_mm >= strong.water_mm
    and weak.root_depth <= strong.root_depth
    and is_matched(weak.prop, strong.prop)
}

spec fn is_matched(weak: Prop?, strong: Prop?) -> Bool {
  a = weak else return true
  strong is some(b) and b.pile.tip <= a.pile.tip and a.pile.top <= b.pile.top and a.kg <= b.kg
}

spec fn are_ordered(weak: Survey, strong: Survey) -> Bool {
  weak.ground == strong.ground and weak.slickness == strong.slickness and every column in 0..width {
    holds_no_better(weak.boreholes[column], strong.boreholes[column])
  }
}

spec fn has_bed(ground: Ground, surface: Int, column: Int) -> Bool {
  surfaces.all.get(surface) is some(arc)
    and arc.slices.get(column - arc.first) is some(slice)
    and ground.stacks.get(column) is some(stack)
    and stack.rock < slice.base <= stack.rock + stack.soil.size
}

spec fn drive_at(survey: Survey, surface: Size, column: Int) -> Int {
  if 0 <= column < width and survey.forces_at(surface, column) is some(forces) {
    forces.drive
  } else {
    0
  }
}

spec fn grip_at(survey: Survey, surface: Size, column: Int) -> Int {
  if 0 <= column < width and survey.forces_at(surface, column) is some(forces) {
    grip_of(forces)
  } else {
    0
  }
}

spec fn is_total(total: Forces, survey: Survey, surface: Size, from: Int, to: Int) -> Bool {
  total.drive == range_list(from, to).sum(column => drive_at(survey, surface, column))
    and grip_of(total) == range_list(from, to).sum(column => grip_at(survey, surface, column))
    and every column in from..to {
      0 <= column < width and survey.forces_at(surface, column) is not none
    }
}

proof fn compare_slices(
  slice: Slice,
  bed: Soil,
  weak: Borehole,
  strong: Borehole,
  slickness: Slickness,
) {
  require holds_no_better(weak, strong), slice.base < weak.height
  claim if slice_forces(slice, bed, weak, slickness) returns a
      and slice_forces(slice, bed, strong, slickness) returns b {
    a.drive == b.drive and grip_of(a) <= grip_of(b)
  }
}

proof fn compare_columns(weak: Survey, strong: Survey, surface: Size, column: Column) {
  require are_ordered(weak, strong)
  require weak.forces_at(surface, column) returns _, strong.forces_at(surface, column) returns _
  claim if weak.forces_at(surface, column) is some(a)
      and strong.forces_at(surface, column) is some(b) {
    a.drive == b.drive and grip_of(a) <= grip_of(b)
  }

  if surfaces.all.get(surface) is some(arc)
      and arc.slices.get(column - arc.first) is some(slice)
      and weak.ground.stacks[column].soil.get(slice.base - 1 - weak.ground.stacks[column].rock)
        is some(bed)
      and weak.slickness.get(surface) is some(slickness)
      and slice.base < weak.boreholes[column].height {
    compare_slices(slice, bed, weak.boreholes[column], strong.boreholes[column], slickness)
  }
}

proof fn compare_totals(
  weak: Survey,
  strong: Survey,
  surface: Size,
  from: Int,
  to: Int,
  a: Forces,
  b: Forces,
) {
  require are_ordered(weak, strong),
    is_total(a, weak, surface, from, to),
    is_total(b, strong, surface, from, to)
  claim a.drive == b.drive and grip_of(a) <= grip_of(b)

  prove every column in from..to {
    drive_at(weak, surface, column) == drive_at(strong, surface, column)
      and grip_at(weak, surface, column) <= grip_at(strong, surface, column)
  } by {
    compare_columns(weak, strong, surface, column)
  }

  sum_same(
    range_list(from, to),
    column => drive_at(weak, surface, column),
    column => drive_at(strong, surface, column),
  )
  sum_le(
    range_list(from, to),
    column => grip_at(weak, surface, column),
    column => grip_at(strong, surface, column),
  )
}

proof fn compare_slabs(weak: Survey, strong: Survey, surface: Size) {
  require are_ordered(weak, strong), surface < surfaces.all.size
  claim if weak.weigh(surface) returns a and strong.weigh(surface) returns b {
    is_no_stronger(a, b)
  }

  if buried_span(weak.ground, surfaces.all[surface]) is some((head, toe))
      and weak.total_forces(surface, head, toe) is some(a)
      and strong.total_forces(surface, head, toe) is some(b) {
    compare_totals(weak, strong, surface, head, toe + 1, a, b)
  }
}

// This holds for any ground, whatever has been dug, built or polished by a slide.
pub proof fn water_never_strengthens(
  ground: Ground,
  wet: Water,
  dry: Water,
  works: Works,
  slickness: [Slickness],
  surface: Size,
) {
  require surface < surfaces.all.size, slickness.size == surfaces.all.size
  require every column in 0..width { wet.columns[column].pool >= dry.columns[column].pool }
  claim if Survey.new(ground, wet, works, slickness) returns weak
      and Survey.new(ground, dry, works, slickness) returns strong
      and weak.weigh(surface) returns a
      and strong.weigh(surface) returns b {
    is_no_stronger(a, b)
  }

  if Survey.new(ground, wet, works, slickness) returns weak
      and Survey.new(ground, dry, works, slickness) returns strong {
    compare_slabs(weak, strong, surface)
  }
}

// `fewer` may be no works at all.
pub proof fn works_never_weaken(
  ground: Ground,
  water: Water,
  fewer: Works,
  more: Works,
  slickness: [Slickness],
  surface: Size,
) {
  require surface < surfaces.all.size, slickness.size == surfaces.all.size
  require fewer.fixtures.is_prefix_of(more.fixtures)
  claim if Survey.new(ground, water, fewer, slickness) returns weak
      and Survey.new(ground, water, more, slickness) returns strong
      and weak.weigh(surface) returns a
      and strong.weigh(surface) returns b {
    is_no_stronger(a, b)
  }

  if Survey.new(ground, water, fewer, slickness) returns weak
      and Survey.new(ground, water, more, slickness) returns strong {
    compare_slabs(weak, strong, surface)
  }
}
