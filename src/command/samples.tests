// Pieces of decks that the tests of several subjects use.

pub const mass = "GRID,1\nCONM2,1,1,,9.\n"
pub const origin = "GRID,1,,0.,0.,0.\n"
pub const on_face = "$FACE f 1\n{origin}"

// Joins the first two decks at their faces called f.
pub const mated = "--mate a:f=b:f"

// Its z is along basic x, and its x along basic z.
pub const turned = "CORD2R,5,,0.,0.,0.,1.,0.,0.\n,0.,0.,1.\n"

pub fn force(set: Int) -> Text { "FORCE,{set},1,,10.,1.,0.,0.\n" }
pub fn lunar(set: Int) -> Text { "GRAV,{set},,1.62,0.,0.,-1.\n" }
