import ./card_types { CardType, Slot }

// Returns true if a type's slots from `place` on start with these.
fn has(card_type: CardType, place: Size, slots: [Slot]) -> Bool {
  card_type.slots[place..].first_items(slots.size) == slots
}

const vector: List<Slot> = [:number, :number, :number]

test "the places of points and systems agree with the table of card types" {
  expect has(:grid, grid_system, [:frame]) and has(:grid, grid_position, vector)
  expect has(:grid, grid_displacement_system, [:frame_or_flag])
  expect has(:grid, grid_fixed_components, [:number])
  expect has(:cord2r, cord2_system, [:frame])
  expect has(:cord2r, each(cord2_origin, cord2_on_z_axis, cord2_in_xz_plane), vector)
}

test "the places of elements agree with the table of card types" {
  expect has(:crod, first_corner, [:point, :point])
  expect has(:cbush, cbush_first_point, [:point])
  expect has(:cbush, cbush_second_point, [:optional_point])
  expect has(:cbush, cbush_system, [:frame]) and has(:cbush, cbush_offset_system, [:frame_or_flag])
  expect has(:conm2, conm2_point, [:point]) and has(:conm2, conm2_system, [:frame_or_flag])
  expect has(:rbe2, rbe2_components, [:number]) and rbe2_first_dependent == CardType.rbe2.slots.size
  expect has(:rbe3, rbe3_reference_point, [:point]) and rbe3_first_group == CardType.rbe3.slots.size
  expect has(:rbe3, rbe3_components(rbe3_reference_point), [:components])
}

test "the places of loads and supports agree with the table of card types" {
  expect has(:spc, spc_components(0), [:number]) and has(:spc, spc_value(0), [:number])
  expect has(:spc1, spc1_components, [:number])
  expect has(:force, point_load_point, [:point]) and has(:force, point_load_system, [:frame])
  expect has(:force, point_load_scale, [:number]) and has(:force, point_load_vector, vector)
  expect has(:grav, grav_system, [:frame])
  expect has(:grav, grav_scale, [:number]) and has(:grav, grav_vector, vector)
  expect has(:pload4, pload4_element, [:element])
  expect has(:pload4, each(pload4_thru, pload4_last_element), [:optional_point])
}
