// What openings have shown, for the plain models. takings_rules.tests checks it against its own.
pub fn load_borne(wood: Wood) -> Size { wood.load_borne }
