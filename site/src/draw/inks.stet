// Each era's colors. The page's key reads these too, so it can't disagree with the map.
import ../rules/era { Era }

// The colors are written as in CSS. A roof is some mix of `roof` and `other_roof`.
pub data Inks { line: u32, paving: u32, yard: u32, roof: u32, other_roof: u32 }

pub table of(era: Era) -> Inks {
  :charter => inks(0x5a2014, 0xf8ecd0, 0xe3c79c, 0xbb4a34, 0xd9855c)
  :guild   => inks(0x5e4010, 0xfaf0d2, 0xe2d69c, 0xcc9236, 0xe4c06c)
  :crown   => inks(0x134a42, 0xf6f6e2, 0xc5d9b4, 0x3f8c7e, 0x86b8a0)
  :iron    => inks(0x1e3057, 0xf5f2e6, 0xd5d5c8, 0x55719f, 0x8ea3c0)
  :garden  => inks(0x642553, 0xfdf1ea, 0xc3d796, 0xa65a86, 0xd79aab)
}

// Churches are roofed in lead in every era, so that they stand out as landmarks.
pub const church = inks(0x24222b, 0xf8ecd0, 0xb4cc88, 0x5d5968, 0x6d6a78)

fn inks(line: u32, paving: u32, yard: u32, roof: u32, other_roof: u32) -> Inks {
  Inks { line, paving, yard, roof, other_roof }
}
