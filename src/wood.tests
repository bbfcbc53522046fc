// What openings have shown, for the plain models. takings_rules.tests checks it against its own.
pub fn borne(wood: Wood) -> Size { wood.proven_strength }
