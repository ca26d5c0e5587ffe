// Where a card keeps each field that the program looks at. card_types.stet says what may be there.
//
// A place counts from 0 at the field after the card's own number, as `Card.fields` and a type's
// slots do. Spec functions spell their places out, so that they can't share a slip here.

// A RawCard still has its own number in front of those fields.
pub fn in_raw_card(place: Size) -> Size { place + 1 }

// CP, X1 to X3, CD and PS
pub const grid_system = 0
pub const grid_position = 1
pub const grid_displacement_system = 4
pub const grid_fixed_components = 5

// RID, A1 to A3, B1 to B3 and C1 to C3
pub const cord2_system = 0
pub const cord2_origin = 1
pub const cord2_on_z_axis = 4
pub const cord2_in_xz_plane = 7

// The corners of a rod, a bar, a beam, a bush, a shell or a solid follow its property.
pub const first_corner = 1

// GA, GB, CID and OCID
pub const cbush_first_point = 1
pub const cbush_second_point = 2
pub const cbush_system = 6
pub const cbush_offset_system = 8

// G and CID
pub const conm2_point = 0
pub const conm2_system = 1

// CM and GM1
pub const rbe2_components = 1
pub const rbe2_first_dependent = 2

// REFGRID and WT1
pub const rbe3_reference_point = 1
pub const rbe3_first_group = 3

// A dependent point of an RBE3 has its components after it.
pub fn rbe3_components(point: Size) -> Size { point + 1 }

// Each of an SPC's points has its C and its D after it.
pub fn spc_components(point: Size) -> Size { point + 1 }
pub fn spc_value(point: Size) -> Size { point + 2 }

// C, which is for all of its points
pub const spc1_components = 0

// G, CID, F or M, and N1 to N3 of a FORCE or a MOMENT
pub const point_load_point = 0
pub const point_load_system = 1
pub const point_load_scale = 2
pub const point_load_vector = 3

// CID, A and N1 to N3
pub const grav_system = 0
pub const grav_scale = 1
pub const grav_vector = 2

// EID. In a range, THRU and EID2 are where a solid's G1 and G3 would be.
pub const pload4_element = 0
pub const pload4_thru = 5
pub const pload4_last_element = 6
