// The hen of the first brood, The Teapot's Own.
pub const brown_hen = Look(:brown, :feathered, :strut)

// How anything but the hen looks, with no disguise.
pub fn plain(kind: Kind) -> Look { kind.own_look else panic("a hen's look is her brood's") }
