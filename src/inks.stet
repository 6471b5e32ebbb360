// The printer's inks. The drawings in art/ use the same ones.

pub const black = "#24130d"
pub const cream = "#f6e7c1"
pub const white = "#fffaf0"
pub const red = "#b8261c"
pub const wine = "#6e1216"
pub const gold = "#f0b838"
pub const navy = "#12293d"
pub const teal = "#1d6a68"
pub const plum = "#5b2260"
pub const timber = "#5a3320"
pub const pine = "#d9a866"
pub const violet = "#7a2390"
