// What openings have shown, for the plain models. Random seasons check it against a Notebook.
pub fn load_borne(wood: Wood) -> Size { wood.load_borne }
