// The card types that can be joined, and which of their fields hold identifiers. Any other card is
// refused, since it might hold a reference that would go stale.
import ./ids { Kind }

// What a field may hold. A slot with a target reads a positive integer there as a reference.
pub table Slot      | target: Kind? = none | expected: Str {
  number            | none                 | "a number"
  real              | none                 | "a real"
  components        | none                 | "components, as an integer"
  any_value         | none                 | "a number or a word"
  unused            | none                 | "blank"
  zero              | none                 | "blank or 0"
  point             | Kind.point           | "a point's number"
  optional_point    | Kind.point           | "a point's number, 0 or blank"
  // A point, or else the first part of a vector.
  orientation       | Kind.point           | "a point's number, or a vector of reals"
  element           | Kind.element         | "an element's number"
  // If it's blank, the property has the element's own number.
  property          | Kind.property        | "a property's number"
  material          | Kind.material        | "a material's number"
  optional_material | Kind.material        | "a material's number, 0, -1 or blank"
  frame             | Kind.frame           | "a coordinate system's number, 0 or blank"
  frame_or_flag     | Kind.frame           | "a coordinate system's number, 0, -1 or blank"
  frame_or_angle    | Kind.frame           | "a coordinate system's number, or a real angle"
  load              | Kind.load            | "a load set's number"
  constraint        | Kind.constraint      | "a constraint set's number"
}

// What may follow a card's fixed fields.
pub type Tail =
  | nothing
  | values  // any number of values
  | plies   // any number of `ply`
  | points  // a list of points, in which THRU may stand between two
  | points_then_reals
  | groups       // weighted groups of points, and then perhaps UM and ALPHA
  | loads        // any number of pairs of a factor and a load set
  | constraints  // any number of constraint sets

fn many(count: Size, slot: Slot) -> List<Slot> { List.filled(count, slot) }

// CP, X1 to X3, CD, PS, SEID
const grid: List<Slot> = [:frame, :number, :number, :number, :frame_or_flag, :number, :zero]

// RID, A1 to C3
const axes: List<Slot> = many(1, :frame) + many(9, :number)

// X1 or G0, X2, X3
const orientation: List<Slot> = [:orientation, :number, :number]

// PID, GA, GB, the orientation, OFFT, PA, PB, W1A to W3B
const bar: List<Slot> =
  many(1, :property) + many(2, :point) + orientation + [:any_value] + many(8, :number)

// PID, GA, GB, the orientation, CID, S, OCID, S1 to S3
const bush: List<Slot> = many(1, :property)
  + [:point, :optional_point]
  + orientation
  + [:frame, :number, :frame_or_flag]
  + many(3, :number)

// G, CID, M, X1 to X3, a blank, I11 to I33
const mass: List<Slot> =
  [:point, :frame_or_flag, :number, :number, :number, :number, :unused] + many(6, :number)

// A blank, REFGRID, REFC
const average: List<Slot> = [:unused, :point, :components]

// MID1, T, MID2, 12I/T^3, MID3, TS/T, NSM, Z1, Z2, MID4
const shell_section: List<Slot> = layer + layer + layer + many(3, :number) + [:optional_material]
const layer: List<Slot> = [:optional_material, :number]

// MID, CORDM, IN, STRESS, ISOP, FCTN
const solid_section: List<Slot> = [:material, :frame_or_flag] + many(4, :any_value)

// G1, C1, D1, G2, C2, D2
const restraints: List<Slot> = [:point, :number, :number, :optional_point, :number, :number]

// G, CID, F or M, N1 to N3
const point_load: List<Slot> = [:point, :frame] + many(4, :number)

// EID, P1 to P4, G1, G3, CID, N1 to N3, SORL, LDIR. pressures.stet deals with THRU beforehand.
const pressure: List<Slot> = many(1, :element)
  + many(4, :number)
  + [:optional_point, :optional_point, :frame]
  + many(3, :number)
  + many(2, :any_value)

// MID, T, THETA, SOUT
pub const ply: List<Slot> = [:optional_material, :number, :number, :any_value]

// PID, the corners, THETA or MCID, ZOFFS, blanks, TFLAG, a thickness for each corner
fn shell(corners: Size) -> List<Slot> {
  many(1, :property)
    + many(corners, :point)
    + [:frame_or_angle, :number]
    + many(5 - corners, :unused)
    + many(corners + 1, :number)
}

// PID, the corners, the middles of the edges
fn solid(corners: Size, edges: Size) -> List<Slot> {
  many(1, :property) + many(corners, :point) + many(edges, :optional_point)
}

// A card's first field is the identifier that it defines. The slots are for the fields after that.
pub table CardType | defines: Kind | slots: List<Slot>   | tail: Tail = :nothing {
  grid             | :point        | grid
  cord2r           | :frame        | axes
  cord2c           | :frame        | axes
  cord2s           | :frame        | axes
  crod             | :element      | [:property, :point, :point]
  cbar             | :element      | bar
  cbeam            | :element      | bar
  cbush            | :element      | bush
  ctria3           | :element      | shell(3)
  cquad4           | :element      | shell(4)
  ctetra           | :element      | solid(4, 6)
  cpenta           | :element      | solid(6, 9)
  chexa            | :element      | solid(8, 12)
  conm2            | :element      | mass
  rbe2             | :element      | [:point, :number]   | :points_then_reals
  rbe3             | :element      | average             | :groups
  prod             | :property     | [:material, :number, :number, :number, :number]
  pbar             | :property     | [:material]         | :values
  pbarl            | :property     | [:material]         | :values
  pbeam            | :property     | [:material]         | :values
  pbeaml           | :property     | [:material]         | :values
  pbush            | :property     | []                  | :values
  pshell           | :property     | shell_section
  pcomp            | :property     | many(7, :any_value) | :plies
  psolid           | :property     | solid_section
  mat1             | :material     | many(10, :number) + [:frame]
  mat8             | :material     | many(18, :number)
  spc              | :constraint   | restraints
  spc1             | :constraint   | [:number]           | :points
  spcadd           | :constraint   | []                  | :constraints
  force            | :load         | point_load
  moment           | :load         | point_load
  grav             | :load         | many(1, :frame) + many(5, :number)
  pload4           | :load         | pressure
  load             | :load         | [:number]           | :loads
}

// A combination makes a set out of other sets, which are its members.
pub fn CardType.is_combination(self) -> Bool { @tail is :loads | :constraints }

// A rigid element makes components of some of its points dependent.
pub fn CardType.is_rigid(self) -> Bool { self is :rbe2 | :rbe3 }

pub fn CardType.title(self) -> Text { @name.upper_ascii() }
pub fn CardType.from_title(title: Str) -> CardType? { CardType.from_name(title.lower_ascii()) }
