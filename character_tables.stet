// What's known of the characters beyond ASCII. It was written by scripts/make_tables.pl.
//
// These tables decide how keys are spelled, so changing one would turn existing files into strays.
// That's why they're frozen here, and not read from a Unicode library that gains characters. They
// stop at Unicode 9, since some versions of APFS refuse later characters.
//
// A set is a rising list of the code points at which it starts and stops, in turn.

// Visible letters, combining characters, numbers, punctuation and symbols, apart from U+FFFD.
pub const visible: [u32] = [
  0xa1, 0xad, 0xae, 0x34f, 0x350, 0x378, 0x37a, 0x380, 0x384, 0x38b, 0x38c, 0x38d, 0x38e, 0x3a2,
  0x3a3, 0x530, 0x531, 0x557, 0x559, 0x560, 0x561, 0x588, 0x589, 0x58b, 0x58d, 0x590, 0x591, 0x5c8,
  0x5d0, 0x5eb, 0x5f0, 0x5f5, 0x606, 0x61c, 0x61e, 0x6dd, 0x6de, 0x70e, 0x710, 0x74b, 0x74d, 0x7b2,
  0x7c0, 0x7fb, 0x800, 0x82e, 0x830, 0x83f, 0x840, 0x85c, 0x85e, 0x85f, 0x8a0, 0x8b5, 0x8b6, 0x8be,
  0x8d4, 0x8e2, 0x8e3, 0x984, 0x985, 0x98d, 0x98f, 0x991, 0x993, 0x9a9, 0x9aa, 0x9b1, 0x9b2, 0x9b3,
  0x9b6, 0x9ba, 0x9bc, 0x9c5, 0x9c7, 0x9c9, 0x9cb, 0x9cf, 0x9d7, 0x9d8, 0x9dc, 0x9de, 0x9df, 0x9e4,
  0x9e6, 0x9fc, 0xa01, 0xa04, 0xa05, 0xa0b, 0xa0f, 0xa11, 0xa13, 0xa29, 0xa2a, 0xa31, 0xa32, 0xa34,
  0xa35, 0xa37, 0xa38, 0xa3a, 0xa3c, 0xa3d, 0xa3e, 0xa43, 0xa47, 0xa49, 0xa4b, 0xa4e, 0xa51, 0xa52,
  0xa59, 0xa5d, 0xa5e, 0xa5f, 0xa66, 0xa76, 0xa81, 0xa84, 0xa85, 0xa8e, 0xa8f, 0xa92, 0xa93, 0xaa9,
  0xaaa, 0xab1, 0xab2, 0xab4, 0xab5, 0xaba, 0xabc, 0xac6, 0xac7, 0xaca, 0xacb, 0xace, 0xad0, 0xad1,
  0xae0, 0xae4, 0xae6, 0xaf2, 0xaf9, 0xafa, 0xb01, 0xb04, 0xb05, 0xb0d, 0xb0f, 0xb11, 0xb13, 0xb29,
  0xb2a, 0xb31, 0xb32, 0xb34, 0xb35, 0xb3a, 0xb3c, 0xb45, 0xb47, 0xb49, 0xb4b, 0xb4e, 0xb56, 0xb58,
  0xb5c, 0xb5e, 0xb5f, 0xb64, 0xb66, 0xb78, 0xb82, 0xb84, 0xb85, 0xb8b, 0xb8e, 0xb91, 0xb92, 0xb96,
  0xb99, 0xb9b, 0xb9c, 0xb9d, 0xb9e, 0xba0, 0xba3, 0xba5, 0xba8, 0xbab, 0xbae, 0xbba, 0xbbe, 0xbc3,
  0xbc6, 0xbc9, 0xbca, 0xbce, 0xbd0, 0xbd1, 0xbd7, 0xbd8, 0xbe6, 0xbfb, 0xc00, 0xc04, 0xc05, 0xc0d,
  0xc0e, 0xc11, 0xc12, 0xc29, 0xc2a, 0xc3a, 0xc3d, 0xc45, 0xc46, 0xc49, 0xc4a, 0xc4e, 0xc55, 0xc57,
  0xc58, 0xc5b, 0xc60, 0xc64, 0xc66, 0xc70, 0xc78, 0xc84, 0xc85, 0xc8d, 0xc8e, 0xc91, 0xc92, 0xca9,
  0xcaa, 0xcb4, 0xcb5, 0xcba, 0xcbc, 0xcc5, 0xcc6, 0xcc9, 0xcca, 0xcce, 0xcd5, 0xcd7, 0xcde, 0xcdf,
  0xce0, 0xce4, 0xce6, 0xcf0, 0xcf1, 0xcf3, 0xd01, 0xd04, 0xd05, 0xd0d, 0xd0e, 0xd11, 0xd12, 0xd3b,
  0xd3d, 0xd45, 0xd46, 0xd49, 0xd4a, 0xd50, 0xd54, 0xd64, 0xd66, 0xd80, 0xd82, 0xd84, 0xd85, 0xd97,
  0xd9a, 0xdb2, 0xdb3, 0xdbc, 0xdbd, 0xdbe, 0xdc0, 0xdc7, 0xdca, 0xdcb, 0xdcf, 0xdd5, 0xdd6, 0xdd7,
  0xdd8, 0xde0, 0xde6, 0xdf0, 0xdf2, 0xdf5, 0xe01, 0xe3b, 0xe3f, 0xe5c, 0xe81, 0xe83, 0xe84, 0xe85,
  0xe87, 0xe89, 0xe8a, 0xe8b, 0xe8d, 0xe8e, 0xe94, 0xe98, 0xe99, 0xea0, 0xea1, 0xea4, 0xea5, 0xea6,
  0xea7, 0xea8, 0xeaa, 0xeac, 0xead, 0xeba, 0xebb, 0xebe, 0xec0, 0xec5, 0xec6, 0xec7, 0xec8, 0xece,
  0xed0, 0xeda, 0xedc, 0xee0, 0xf00, 0xf48, 0xf49, 0xf6d, 0xf71, 0xf98, 0xf99, 0xfbd, 0xfbe, 0xfcd,
  0xfce, 0xfdb, 0x1000, 0x10c6, 0x10c7, 0x10c8, 0x10cd, 0x10ce, 0x10d0, 0x115f, 0x1161, 0x1249,
  0x124a, 0x124e, 0x1250, 0x1257, 0x1258, 0x1259, 0x125a, 0x125e, 0x1260, 0x1289, 0x128a, 0x128e,
  0x1290, 0x12b1, 0x12b2, 0x12b6, 0x12b8, 0x12bf, 0x12c0, 0x12c1, 0x12c2, 0x12c6, 0x12c8, 0x12d7,
  0x12d8, 0x1311, 0x1312, 0x1316, 0x1318, 0x135b, 0x135d, 0x137d, 0x1380, 0x139a, 0x13a0, 0x13f6,
  0x13f8, 0x13fe, 0x1400, 0x1680, 0x1681, 0x169d, 0x16a0, 0x16f9, 0x1700, 0x170d, 0x170e, 0x1715,
  0x1720, 0x1737, 0x1740, 0x1754, 0x1760, 0x176d, 0x176e, 0x1771, 0x1772, 0x1774, 0x1780, 0x17b4,
  0x17b6, 0x17de, 0x17e0, 0x17ea, 0x17f0, 0x17fa, 0x1800, 0x180b, 0x1810, 0x181a, 0x1820, 0x1878,
  0x1880, 0x18ab, 0x18b0, 0x18f6, 0x1900, 0x191f, 0x1920, 0x192c, 0x1930, 0x193c, 0x1940, 0x1941,
  0x1944, 0x196e, 0x1970, 0x1975, 0x1980, 0x19ac, 0x19b0, 0x19ca, 0x19d0, 0x19db, 0x19de, 0x1a1c,
  0x1a1e, 0x1a5f, 0x1a60, 0x1a7d, 0x1a7f, 0x1a8a, 0x1a90, 0x1a9a, 0x1aa0, 0x1aae, 0x1ab0, 0x1abf,
  0x1b00, 0x1b4c, 0x1b50, 0x1b7d, 0x1b80, 0x1bf4, 0x1bfc, 0x1c38, 0x1c3b, 0x1c4a, 0x1c4d, 0x1c89,
  0x1cc0, 0x1cc8, 0x1cd0, 0x1cf7, 0x1cf8, 0x1cfa, 0x1d00, 0x1df6, 0x1dfb, 0x1f16, 0x1f18, 0x1f1e,
  0x1f20, 0x1f46, 0x1f48, 0x1f4e, 0x1f50, 0x1f58, 0x1f59, 0x1f5a, 0x1f5b, 0x1f5c, 0x1f5d, 0x1f5e,
  0x1f5f, 0x1f7e, 0x1f80, 0x1fb5, 0x1fb6, 0x1fc5, 0x1fc6, 0x1fd4, 0x1fd6, 0x1fdc, 0x1fdd, 0x1ff0,
  0x1ff2, 0x1ff5, 0x1ff6, 0x1fff, 0x2010, 0x2028, 0x2030, 0x205f, 0x2070, 0x2072, 0x2074, 0x208f,
  0x2090, 0x209d, 0x20a0, 0x20bf, 0x20d0, 0x20f1, 0x2100, 0x218c, 0x2190, 0x23ff, 0x2400, 0x2427,
  0x2440, 0x244b, 0x2460, 0x2b74, 0x2b76, 0x2b96, 0x2b98, 0x2bba, 0x2bbd, 0x2bc9, 0x2bca, 0x2bd2,
  0x2bec, 0x2bf0, 0x2c00, 0x2c2f, 0x2c30, 0x2c5f, 0x2c60, 0x2cf4, 0x2cf9, 0x2d26, 0x2d27, 0x2d28,
  0x2d2d, 0x2d2e, 0x2d30, 0x2d68, 0x2d6f, 0x2d71, 0x2d7f, 0x2d97, 0x2da0, 0x2da7, 0x2da8, 0x2daf,
  0x2db0, 0x2db7, 0x2db8, 0x2dbf, 0x2dc0, 0x2dc7, 0x2dc8, 0x2dcf, 0x2dd0, 0x2dd7, 0x2dd8, 0x2ddf,
  0x2de0, 0x2e45, 0x2e80, 0x2e9a, 0x2e9b, 0x2ef4, 0x2f00, 0x2fd6, 0x2ff0, 0x2ffc, 0x3001, 0x3040,
  0x3041, 0x3097, 0x3099, 0x3100, 0x3105, 0x312e, 0x3131, 0x3164, 0x3165, 0x318f, 0x3190, 0x31bb,
  0x31c0, 0x31e4, 0x31f0, 0x321f, 0x3220, 0x32ff, 0x3300, 0x4db6, 0x4dc0, 0x9fd6, 0xa000, 0xa48d,
  0xa490, 0xa4c7, 0xa4d0, 0xa62c, 0xa640, 0xa6f8, 0xa700, 0xa7af, 0xa7b0, 0xa7b8, 0xa7f7, 0xa82c,
  0xa830, 0xa83a, 0xa840, 0xa878, 0xa880, 0xa8c6, 0xa8ce, 0xa8da, 0xa8e0, 0xa8fe, 0xa900, 0xa954,
  0xa95f, 0xa97d, 0xa980, 0xa9ce, 0xa9cf, 0xa9da, 0xa9de, 0xa9ff, 0xaa00, 0xaa37, 0xaa40, 0xaa4e,
  0xaa50, 0xaa5a, 0xaa5c, 0xaac3, 0xaadb, 0xaaf7, 0xab01, 0xab07, 0xab09, 0xab0f, 0xab11, 0xab17,
  0xab20, 0xab27, 0xab28, 0xab2f, 0xab30, 0xab66, 0xab70, 0xabee, 0xabf0, 0xabfa, 0xac00, 0xd7a4,
  0xd7b0, 0xd7c7, 0xd7cb, 0xd7fc, 0xf900, 0xfa6e, 0xfa70, 0xfada, 0xfb00, 0xfb07, 0xfb13, 0xfb18,
  0xfb1d, 0xfb37, 0xfb38, 0xfb3d, 0xfb3e, 0xfb3f, 0xfb40, 0xfb42, 0xfb43, 0xfb45, 0xfb46, 0xfbc2,
  0xfbd3, 0xfd40, 0xfd50, 0xfd90, 0xfd92, 0xfdc8, 0xfdf0, 0xfdfe, 0xfe10, 0xfe1a, 0xfe20, 0xfe53,
  0xfe54, 0xfe67, 0xfe68, 0xfe6c, 0xfe70, 0xfe75, 0xfe76, 0xfefd, 0xff01, 0xffa0, 0xffa1, 0xffbf,
  0xffc2, 0xffc8, 0xffca, 0xffd0, 0xffd2, 0xffd8, 0xffda, 0xffdd, 0xffe0, 0xffe7, 0xffe8, 0xffef,
  0xfffc, 0xfffd, 0x10000, 0x1000c, 0x1000d, 0x10027, 0x10028, 0x1003b, 0x1003c, 0x1003e, 0x1003f,
  0x1004e, 0x10050, 0x1005e, 0x10080, 0x100fb, 0x10100, 0x10103, 0x10107, 0x10134, 0x10137, 0x1018f,
  0x10190, 0x1019c, 0x101a0, 0x101a1, 0x101d0, 0x101fe, 0x10280, 0x1029d, 0x102a0, 0x102d1, 0x102e0,
  0x102fc, 0x10300, 0x10324, 0x10330, 0x1034b, 0x10350, 0x1037b, 0x10380, 0x1039e, 0x1039f, 0x103c4,
  0x103c8, 0x103d6, 0x10400, 0x1049e, 0x104a0, 0x104aa, 0x104b0, 0x104d4, 0x104d8, 0x104fc, 0x10500,
  0x10528, 0x10530, 0x10564, 0x1056f, 0x10570, 0x10600, 0x10737, 0x10740, 0x10756, 0x10760, 0x10768,
  0x10800, 0x10806, 0x10808, 0x10809, 0x1080a, 0x10836, 0x10837, 0x10839, 0x1083c, 0x1083d, 0x1083f,
  0x10856, 0x10857, 0x1089f, 0x108a7, 0x108b0, 0x108e0, 0x108f3, 0x108f4, 0x108f6, 0x108fb, 0x1091c,
  0x1091f, 0x1093a, 0x1093f, 0x10940, 0x10980, 0x109b8, 0x109bc, 0x109d0, 0x109d2, 0x10a04, 0x10a05,
  0x10a07, 0x10a0c, 0x10a14, 0x10a15, 0x10a18, 0x10a19, 0x10a34, 0x10a38, 0x10a3b, 0x10a3f, 0x10a48,
  0x10a50, 0x10a59, 0x10a60, 0x10aa0, 0x10ac0, 0x10ae7, 0x10aeb, 0x10af7, 0x10b00, 0x10b36, 0x10b39,
  0x10b56, 0x10b58, 0x10b73, 0x10b78, 0x10b92, 0x10b99, 0x10b9d, 0x10ba9, 0x10bb0, 0x10c00, 0x10c49,
  0x10c80, 0x10cb3, 0x10cc0, 0x10cf3, 0x10cfa, 0x10d00, 0x10e60, 0x10e7f, 0x11000, 0x1104e, 0x11052,
  0x11070, 0x1107f, 0x110bd, 0x110be, 0x110c2, 0x110d0, 0x110e9, 0x110f0, 0x110fa, 0x11100, 0x11135,
  0x11136, 0x11144, 0x11150, 0x11177, 0x11180, 0x111ce, 0x111d0, 0x111e0, 0x111e1, 0x111f5, 0x11200,
  0x11212, 0x11213, 0x1123f, 0x11280, 0x11287, 0x11288, 0x11289, 0x1128a, 0x1128e, 0x1128f, 0x1129e,
  0x1129f, 0x112aa, 0x112b0, 0x112eb, 0x112f0, 0x112fa, 0x11300, 0x11304, 0x11305, 0x1130d, 0x1130f,
  0x11311, 0x11313, 0x11329, 0x1132a, 0x11331, 0x11332, 0x11334, 0x11335, 0x1133a, 0x1133c, 0x11345,
  0x11347, 0x11349, 0x1134b, 0x1134e, 0x11350, 0x11351, 0x11357, 0x11358, 0x1135d, 0x11364, 0x11366,
  0x1136d, 0x11370, 0x11375, 0x11400, 0x1145a, 0x1145b, 0x1145c, 0x1145d, 0x1145e, 0x11480, 0x114c8,
  0x114d0, 0x114da, 0x11580, 0x115b6, 0x115b8, 0x115de, 0x11600, 0x11645, 0x11650, 0x1165a, 0x11660,
  0x1166d, 0x11680, 0x116b8, 0x116c0, 0x116ca, 0x11700, 0x1171a, 0x1171d, 0x1172c, 0x11730, 0x11740,
  0x118a0, 0x118f3, 0x118ff, 0x11900, 0x11ac0, 0x11af9, 0x11c00, 0x11c09, 0x11c0a, 0x11c37, 0x11c38,
  0x11c46, 0x11c50, 0x11c6d, 0x11c70, 0x11c90, 0x11c92, 0x11ca8, 0x11ca9, 0x11cb7, 0x12000, 0x1239a,
  0x12400, 0x1246f, 0x12470, 0x12475, 0x12480, 0x12544, 0x13000, 0x1342f, 0x14400, 0x14647, 0x16800,
  0x16a39, 0x16a40, 0x16a5f, 0x16a60, 0x16a6a, 0x16a6e, 0x16a70, 0x16ad0, 0x16aee, 0x16af0, 0x16af6,
  0x16b00, 0x16b46, 0x16b50, 0x16b5a, 0x16b5b, 0x16b62, 0x16b63, 0x16b78, 0x16b7d, 0x16b90, 0x16f00,
  0x16f45, 0x16f50, 0x16f7f, 0x16f8f, 0x16fa0, 0x16fe0, 0x16fe1, 0x17000, 0x187ed, 0x18800, 0x18af3,
  0x1b000, 0x1b002, 0x1bc00, 0x1bc6b, 0x1bc70, 0x1bc7d, 0x1bc80, 0x1bc89, 0x1bc90, 0x1bc9a, 0x1bc9c,
  0x1bca0, 0x1d000, 0x1d0f6, 0x1d100, 0x1d127, 0x1d129, 0x1d173, 0x1d17b, 0x1d1e9, 0x1d200, 0x1d246,
  0x1d300, 0x1d357, 0x1d360, 0x1d372, 0x1d400, 0x1d455, 0x1d456, 0x1d49d, 0x1d49e, 0x1d4a0, 0x1d4a2,
  0x1d4a3, 0x1d4a5, 0x1d4a7, 0x1d4a9, 0x1d4ad, 0x1d4ae, 0x1d4ba, 0x1d4bb, 0x1d4bc, 0x1d4bd, 0x1d4c4,
  0x1d4c5, 0x1d506, 0x1d507, 0x1d50b, 0x1d50d, 0x1d515, 0x1d516, 0x1d51d, 0x1d51e, 0x1d53a, 0x1d53b,
  0x1d53f, 0x1d540, 0x1d545, 0x1d546, 0x1d547, 0x1d54a, 0x1d551, 0x1d552, 0x1d6a6, 0x1d6a8, 0x1d7cc,
  0x1d7ce, 0x1da8c, 0x1da9b, 0x1daa0, 0x1daa1, 0x1dab0, 0x1e000, 0x1e007, 0x1e008, 0x1e019, 0x1e01b,
  0x1e022, 0x1e023, 0x1e025, 0x1e026, 0x1e02b, 0x1e800, 0x1e8c5, 0x1e8c7, 0x1e8d7, 0x1e900, 0x1e94b,
  0x1e950, 0x1e95a, 0x1e95e, 0x1e960, 0x1ee00, 0x1ee04, 0x1ee05, 0x1ee20, 0x1ee21, 0x1ee23, 0x1ee24,
  0x1ee25, 0x1ee27, 0x1ee28, 0x1ee29, 0x1ee33, 0x1ee34, 0x1ee38, 0x1ee39, 0x1ee3a, 0x1ee3b, 0x1ee3c,
  0x1ee42, 0x1ee43, 0x1ee47, 0x1ee48, 0x1ee49, 0x1ee4a, 0x1ee4b, 0x1ee4c, 0x1ee4d, 0x1ee50, 0x1ee51,
  0x1ee53, 0x1ee54, 0x1ee55, 0x1ee57, 0x1ee58, 0x1ee59, 0x1ee5a, 0x1ee5b, 0x1ee5c, 0x1ee5d, 0x1ee5e,
  0x1ee5f, 0x1ee60, 0x1ee61, 0x1ee63, 0x1ee64, 0x1ee65, 0x1ee67, 0x1ee6b, 0x1ee6c, 0x1ee73, 0x1ee74,
  0x1ee78, 0x1ee79, 0x1ee7d, 0x1ee7e, 0x1ee7f, 0x1ee80, 0x1ee8a, 0x1ee8b, 0x1ee9c, 0x1eea1, 0x1eea4,
  0x1eea5, 0x1eeaa, 0x1eeab, 0x1eebc, 0x1eef0, 0x1eef2, 0x1f000, 0x1f02c, 0x1f030, 0x1f094, 0x1f0a0,
  0x1f0af, 0x1f0b1, 0x1f0c0, 0x1f0c1, 0x1f0d0, 0x1f0d1, 0x1f0f6, 0x1f100, 0x1f10d, 0x1f110, 0x1f12f,
  0x1f130, 0x1f16c, 0x1f170, 0x1f1ad, 0x1f1e6, 0x1f203, 0x1f210, 0x1f23c, 0x1f240, 0x1f249, 0x1f250,
  0x1f252, 0x1f300, 0x1f6d3, 0x1f6e0, 0x1f6ed, 0x1f6f0, 0x1f6f7, 0x1f700, 0x1f774, 0x1f780, 0x1f7d5,
  0x1f800, 0x1f80c, 0x1f810, 0x1f848, 0x1f850, 0x1f85a, 0x1f860, 0x1f888, 0x1f890, 0x1f8ae, 0x1f910,
  0x1f91f, 0x1f920, 0x1f928, 0x1f930, 0x1f931, 0x1f933, 0x1f93f, 0x1f940, 0x1f94c, 0x1f950, 0x1f95f,
  0x1f980, 0x1f992, 0x1f9c0, 0x1f9c1, 0x20000, 0x2a6d7, 0x2a700, 0x2b735, 0x2b740, 0x2b81e, 0x2b820,
  0x2cea2, 0x2f800, 0x2fa1e,
]

// Characters such as U+00DF (sharp s), whose cases are not a simple pair.
pub const irregular_case: [u32] = [
  0xb5, 0xb6, 0xdf, 0xe0, 0x130, 0x132, 0x149, 0x14a, 0x17f, 0x180, 0x1c5, 0x1c6, 0x1c8, 0x1c9,
  0x1cb, 0x1cc, 0x1f0, 0x1f1, 0x1f2, 0x1f3, 0x345, 0x346, 0x390, 0x391, 0x3b0, 0x3b1, 0x3c2, 0x3c3,
  0x3d0, 0x3d2, 0x3d5, 0x3d7, 0x3f0, 0x3f2, 0x3f4, 0x3f6, 0x587, 0x588, 0x13a0, 0x13f6, 0x13f8,
  0x13fe, 0x1c80, 0x1c89, 0x1e96, 0x1e9c, 0x1e9e, 0x1e9f, 0x1f50, 0x1f51, 0x1f52, 0x1f53, 0x1f54,
  0x1f55, 0x1f56, 0x1f57, 0x1f80, 0x1fb0, 0x1fb2, 0x1fb5, 0x1fb6, 0x1fb8, 0x1fbc, 0x1fbd, 0x1fbe,
  0x1fbf, 0x1fc2, 0x1fc5, 0x1fc6, 0x1fc8, 0x1fcc, 0x1fcd, 0x1fd2, 0x1fd4, 0x1fd6, 0x1fd8, 0x1fe2,
  0x1fe5, 0x1fe6, 0x1fe8, 0x1ff2, 0x1ff5, 0x1ff6, 0x1ff8, 0x1ffc, 0x1ffd, 0x2126, 0x2127, 0x212a,
  0x212c, 0xab70, 0xabc0, 0xfb00, 0xfb07, 0xfb13, 0xfb18,
]

// Characters that NFC replaces, and the accents from U+0300 to U+036F that it may join to another.
pub const unsafe_under_nfc: [u32] = [
  0x300, 0x305, 0x306, 0x30d, 0x30f, 0x310, 0x311, 0x312, 0x313, 0x315, 0x31b, 0x31c, 0x323, 0x329,
  0x32d, 0x32f, 0x330, 0x332, 0x338, 0x339, 0x340, 0x346, 0x374, 0x375, 0x37e, 0x37f, 0x387, 0x388,
  0x958, 0x960, 0x9dc, 0x9de, 0x9df, 0x9e0, 0xa33, 0xa34, 0xa36, 0xa37, 0xa59, 0xa5c, 0xa5e, 0xa5f,
  0xb5c, 0xb5e, 0xf43, 0xf44, 0xf4d, 0xf4e, 0xf52, 0xf53, 0xf57, 0xf58, 0xf5c, 0xf5d, 0xf69, 0xf6a,
  0xf73, 0xf74, 0xf75, 0xf77, 0xf78, 0xf79, 0xf81, 0xf82, 0xf93, 0xf94, 0xf9d, 0xf9e, 0xfa2, 0xfa3,
  0xfa7, 0xfa8, 0xfac, 0xfad, 0xfb9, 0xfba, 0x1f71, 0x1f72, 0x1f73, 0x1f74, 0x1f75, 0x1f76, 0x1f77,
  0x1f78, 0x1f79, 0x1f7a, 0x1f7b, 0x1f7c, 0x1f7d, 0x1f7e, 0x1fbb, 0x1fbc, 0x1fbe, 0x1fbf, 0x1fc9,
  0x1fca, 0x1fcb, 0x1fcc, 0x1fd3, 0x1fd4, 0x1fdb, 0x1fdc, 0x1fe3, 0x1fe4, 0x1feb, 0x1fec, 0x1fee,
  0x1ff0, 0x1ff9, 0x1ffa, 0x1ffb, 0x1ffc, 0x1ffd, 0x1ffe, 0x2126, 0x2127, 0x212a, 0x212c, 0x2329,
  0x232b, 0x2adc, 0x2add, 0xf900, 0xfa0e, 0xfa10, 0xfa11, 0xfa12, 0xfa13, 0xfa15, 0xfa1f, 0xfa20,
  0xfa21, 0xfa22, 0xfa23, 0xfa25, 0xfa27, 0xfa2a, 0xfa6e, 0xfa70, 0xfada, 0xfb1d, 0xfb1e, 0xfb1f,
  0xfb20, 0xfb2a, 0xfb37, 0xfb38, 0xfb3d, 0xfb3e, 0xfb3f, 0xfb40, 0xfb42, 0xfb43, 0xfb45, 0xfb46,
  0xfb4f, 0x1d15e, 0x1d165, 0x1d1bb, 0x1d1c1, 0x2f800, 0x2fa1e,
]

// Characters that NFD replaces.
pub const changed_by_nfd: [u32] = [
  0xc0, 0xc6, 0xc7, 0xd0, 0xd1, 0xd7, 0xd9, 0xde, 0xe0, 0xe6, 0xe7, 0xf0, 0xf1, 0xf7, 0xf9, 0xfe,
  0xff, 0x110, 0x112, 0x126, 0x128, 0x131, 0x134, 0x138, 0x139, 0x13f, 0x143, 0x149, 0x14c, 0x152,
  0x154, 0x166, 0x168, 0x17f, 0x1a0, 0x1a2, 0x1af, 0x1b1, 0x1cd, 0x1dd, 0x1de, 0x1e4, 0x1e6, 0x1f1,
  0x1f4, 0x1f6, 0x1f8, 0x21c, 0x21e, 0x220, 0x226, 0x234, 0x340, 0x342, 0x343, 0x345, 0x374, 0x375,
  0x37e, 0x37f, 0x385, 0x38b, 0x38c, 0x38d, 0x38e, 0x391, 0x3aa, 0x3b1, 0x3ca, 0x3cf, 0x3d3, 0x3d5,
  0x400, 0x402, 0x403, 0x404, 0x407, 0x408, 0x40c, 0x40f, 0x419, 0x41a, 0x439, 0x43a, 0x450, 0x452,
  0x453, 0x454, 0x457, 0x458, 0x45c, 0x45f, 0x476, 0x478, 0x4c1, 0x4c3, 0x4d0, 0x4d4, 0x4d6, 0x4d8,
  0x4da, 0x4e0, 0x4e2, 0x4e8, 0x4ea, 0x4f6, 0x4f8, 0x4fa, 0x622, 0x627, 0x6c0, 0x6c1, 0x6c2, 0x6c3,
  0x6d3, 0x6d4, 0x929, 0x92a, 0x931, 0x932, 0x934, 0x935, 0x958, 0x960, 0x9cb, 0x9cd, 0x9dc, 0x9de,
  0x9df, 0x9e0, 0xa33, 0xa34, 0xa36, 0xa37, 0xa59, 0xa5c, 0xa5e, 0xa5f, 0xb48, 0xb49, 0xb4b, 0xb4d,
  0xb5c, 0xb5e, 0xb94, 0xb95, 0xbca, 0xbcd, 0xc48, 0xc49, 0xcc0, 0xcc1, 0xcc7, 0xcc9, 0xcca, 0xccc,
  0xd4a, 0xd4d, 0xdda, 0xddb, 0xddc, 0xddf, 0xf43, 0xf44, 0xf4d, 0xf4e, 0xf52, 0xf53, 0xf57, 0xf58,
  0xf5c, 0xf5d, 0xf69, 0xf6a, 0xf73, 0xf74, 0xf75, 0xf77, 0xf78, 0xf79, 0xf81, 0xf82, 0xf93, 0xf94,
  0xf9d, 0xf9e, 0xfa2, 0xfa3, 0xfa7, 0xfa8, 0xfac, 0xfad, 0xfb9, 0xfba, 0x1026, 0x1027, 0x1b06,
  0x1b07, 0x1b08, 0x1b09, 0x1b0a, 0x1b0b, 0x1b0c, 0x1b0d, 0x1b0e, 0x1b0f, 0x1b12, 0x1b13, 0x1b3b,
  0x1b3c, 0x1b3d, 0x1b3e, 0x1b40, 0x1b42, 0x1b43, 0x1b44, 0x1e00, 0x1e9a, 0x1e9b, 0x1e9c, 0x1ea0,
  0x1efa, 0x1f00, 0x1f16, 0x1f18, 0x1f1e, 0x1f20, 0x1f46, 0x1f48, 0x1f4e, 0x1f50, 0x1f58, 0x1f59,
  0x1f5a, 0x1f5b, 0x1f5c, 0x1f5d, 0x1f5e, 0x1f5f, 0x1f7e, 0x1f80, 0x1fb5, 0x1fb6, 0x1fbd, 0x1fbe,
  0x1fbf, 0x1fc1, 0x1fc5, 0x1fc6, 0x1fd4, 0x1fd6, 0x1fdc, 0x1fdd, 0x1ff0, 0x1ff2, 0x1ff5, 0x1ff6,
  0x1ffe, 0x2126, 0x2127, 0x212a, 0x212c, 0x219a, 0x219c, 0x21ae, 0x21af, 0x21cd, 0x21d0, 0x2204,
  0x2205, 0x2209, 0x220a, 0x220c, 0x220d, 0x2224, 0x2225, 0x2226, 0x2227, 0x2241, 0x2242, 0x2244,
  0x2245, 0x2247, 0x2248, 0x2249, 0x224a, 0x2260, 0x2261, 0x2262, 0x2263, 0x226d, 0x2272, 0x2274,
  0x2276, 0x2278, 0x227a, 0x2280, 0x2282, 0x2284, 0x2286, 0x2288, 0x228a, 0x22ac, 0x22b0, 0x22e0,
  0x22e4, 0x22ea, 0x22ee, 0x2329, 0x232b, 0x2adc, 0x2add, 0x304c, 0x304d, 0x304e, 0x304f, 0x3050,
  0x3051, 0x3052, 0x3053, 0x3054, 0x3055, 0x3056, 0x3057, 0x3058, 0x3059, 0x305a, 0x305b, 0x305c,
  0x305d, 0x305e, 0x305f, 0x3060, 0x3061, 0x3062, 0x3063, 0x3065, 0x3066, 0x3067, 0x3068, 0x3069,
  0x306a, 0x3070, 0x3072, 0x3073, 0x3075, 0x3076, 0x3078, 0x3079, 0x307b, 0x307c, 0x307e, 0x3094,
  0x3095, 0x309e, 0x309f, 0x30ac, 0x30ad, 0x30ae, 0x30af, 0x30b0, 0x30b1, 0x30b2, 0x30b3, 0x30b4,
  0x30b5, 0x30b6, 0x30b7, 0x30b8, 0x30b9, 0x30ba, 0x30bb, 0x30bc, 0x30bd, 0x30be, 0x30bf, 0x30c0,
  0x30c1, 0x30c2, 0x30c3, 0x30c5, 0x30c6, 0x30c7, 0x30c8, 0x30c9, 0x30ca, 0x30d0, 0x30d2, 0x30d3,
  0x30d5, 0x30d6, 0x30d8, 0x30d9, 0x30db, 0x30dc, 0x30de, 0x30f4, 0x30f5, 0x30f7, 0x30fb, 0x30fe,
  0x30ff, 0xac00, 0xd7a4, 0xf900, 0xfa0e, 0xfa10, 0xfa11, 0xfa12, 0xfa13, 0xfa15, 0xfa1f, 0xfa20,
  0xfa21, 0xfa22, 0xfa23, 0xfa25, 0xfa27, 0xfa2a, 0xfa6e, 0xfa70, 0xfada, 0xfb1d, 0xfb1e, 0xfb1f,
  0xfb20, 0xfb2a, 0xfb37, 0xfb38, 0xfb3d, 0xfb3e, 0xfb3f, 0xfb40, 0xfb42, 0xfb43, 0xfb45, 0xfb46,
  0xfb4f, 0x1109a, 0x1109b, 0x1109c, 0x1109d, 0x110ab, 0x110ac, 0x1112e, 0x11130, 0x1134b, 0x1134d,
  0x114bb, 0x114bd, 0x114be, 0x114bf, 0x115ba, 0x115bc, 0x1d15e, 0x1d165, 0x1d1bb, 0x1d1c1, 0x2f800,
  0x2fa1e,
]

// The code points at which the canonical combining class changes.
pub const class_edges: [u32] = [
  0x300, 0x315, 0x316, 0x31a, 0x31b, 0x31c, 0x321, 0x323, 0x327, 0x329, 0x334, 0x339, 0x33d, 0x345,
  0x346, 0x347, 0x34a, 0x34d, 0x34f, 0x350, 0x353, 0x357, 0x358, 0x359, 0x35b, 0x35c, 0x35d, 0x35f,
  0x360, 0x362, 0x363, 0x370, 0x483, 0x488, 0x591, 0x592, 0x596, 0x597, 0x59a, 0x59b, 0x59c, 0x5a2,
  0x5a8, 0x5aa, 0x5ab, 0x5ad, 0x5ae, 0x5af, 0x5b0, 0x5b1, 0x5b2, 0x5b3, 0x5b4, 0x5b5, 0x5b6, 0x5b7,
  0x5b8, 0x5b9, 0x5bb, 0x5bc, 0x5bd, 0x5be, 0x5bf, 0x5c0, 0x5c1, 0x5c2, 0x5c3, 0x5c4, 0x5c5, 0x5c6,
  0x5c7, 0x5c8, 0x610, 0x618, 0x619, 0x61a, 0x61b, 0x64b, 0x64c, 0x64d, 0x64e, 0x64f, 0x650, 0x651,
  0x652, 0x653, 0x655, 0x657, 0x65c, 0x65d, 0x65f, 0x660, 0x670, 0x671, 0x6d6, 0x6dd, 0x6df, 0x6e3,
  0x6e4, 0x6e5, 0x6e7, 0x6e9, 0x6ea, 0x6eb, 0x6ed, 0x6ee, 0x711, 0x712, 0x730, 0x731, 0x732, 0x734,
  0x735, 0x737, 0x73a, 0x73b, 0x73d, 0x73e, 0x73f, 0x742, 0x743, 0x744, 0x745, 0x746, 0x747, 0x748,
  0x749, 0x74b, 0x7eb, 0x7f2, 0x7f3, 0x7f4, 0x816, 0x81a, 0x81b, 0x824, 0x825, 0x828, 0x829, 0x82e,
  0x859, 0x85c, 0x8d4, 0x8e2, 0x8e3, 0x8e4, 0x8e6, 0x8e7, 0x8e9, 0x8ea, 0x8ed, 0x8f0, 0x8f1, 0x8f2,
  0x8f3, 0x8f6, 0x8f7, 0x8f9, 0x8fb, 0x900, 0x93c, 0x93d, 0x94d, 0x94e, 0x951, 0x952, 0x953, 0x955,
  0x9bc, 0x9bd, 0x9cd, 0x9ce, 0xa3c, 0xa3d, 0xa4d, 0xa4e, 0xabc, 0xabd, 0xacd, 0xace, 0xb3c, 0xb3d,
  0xb4d, 0xb4e, 0xbcd, 0xbce, 0xc4d, 0xc4e, 0xc55, 0xc56, 0xc57, 0xcbc, 0xcbd, 0xccd, 0xcce, 0xd4d,
  0xd4e, 0xdca, 0xdcb, 0xe38, 0xe3a, 0xe3b, 0xe48, 0xe4c, 0xeb8, 0xeba, 0xec8, 0xecc, 0xf18, 0xf1a,
  0xf35, 0xf36, 0xf37, 0xf38, 0xf39, 0xf3a, 0xf71, 0xf72, 0xf73, 0xf74, 0xf75, 0xf7a, 0xf7e, 0xf80,
  0xf81, 0xf82, 0xf84, 0xf85, 0xf86, 0xf88, 0xfc6, 0xfc7, 0x1037, 0x1038, 0x1039, 0x103b, 0x108d,
  0x108e, 0x135d, 0x1360, 0x1714, 0x1715, 0x1734, 0x1735, 0x17d2, 0x17d3, 0x17dd, 0x17de, 0x18a9,
  0x18aa, 0x1939, 0x193a, 0x193b, 0x193c, 0x1a17, 0x1a18, 0x1a19, 0x1a60, 0x1a61, 0x1a75, 0x1a7d,
  0x1a7f, 0x1a80, 0x1ab0, 0x1ab5, 0x1abb, 0x1abd, 0x1abe, 0x1b34, 0x1b35, 0x1b44, 0x1b45, 0x1b6b,
  0x1b6c, 0x1b6d, 0x1b74, 0x1baa, 0x1bac, 0x1be6, 0x1be7, 0x1bf2, 0x1bf4, 0x1c37, 0x1c38, 0x1cd0,
  0x1cd3, 0x1cd4, 0x1cd5, 0x1cda, 0x1cdc, 0x1ce0, 0x1ce1, 0x1ce2, 0x1ce9, 0x1ced, 0x1cee, 0x1cf4,
  0x1cf5, 0x1cf8, 0x1cfa, 0x1dc0, 0x1dc2, 0x1dc3, 0x1dca, 0x1dcb, 0x1dcd, 0x1dce, 0x1dcf, 0x1dd0,
  0x1dd1, 0x1df6, 0x1dfb, 0x1dfc, 0x1dfd, 0x1dfe, 0x1dff, 0x1e00, 0x20d0, 0x20d2, 0x20d4, 0x20d8,
  0x20db, 0x20dd, 0x20e1, 0x20e2, 0x20e5, 0x20e7, 0x20e8, 0x20e9, 0x20ea, 0x20ec, 0x20f0, 0x20f1,
  0x2cef, 0x2cf2, 0x2d7f, 0x2d80, 0x2de0, 0x2e00, 0x302a, 0x302b, 0x302c, 0x302d, 0x302e, 0x3030,
  0x3099, 0x309b, 0xa66f, 0xa670, 0xa674, 0xa67e, 0xa69e, 0xa6a0, 0xa6f0, 0xa6f2, 0xa806, 0xa807,
  0xa8c4, 0xa8c5, 0xa8e0, 0xa8f2, 0xa92b, 0xa92e, 0xa953, 0xa954, 0xa9b3, 0xa9b4, 0xa9c0, 0xa9c1,
  0xaab0, 0xaab1, 0xaab2, 0xaab4, 0xaab5, 0xaab7, 0xaab9, 0xaabe, 0xaac0, 0xaac1, 0xaac2, 0xaaf6,
  0xaaf7, 0xabed, 0xabee, 0xfb1e, 0xfb1f, 0xfe20, 0xfe27, 0xfe2e, 0xfe30, 0x101fd, 0x101fe, 0x102e0,
  0x102e1, 0x10376, 0x1037b, 0x10a0d, 0x10a0e, 0x10a0f, 0x10a10, 0x10a38, 0x10a39, 0x10a3a, 0x10a3b,
  0x10a3f, 0x10a40, 0x10ae5, 0x10ae6, 0x10ae7, 0x11046, 0x11047, 0x1107f, 0x11080, 0x110b9, 0x110ba,
  0x110bb, 0x11100, 0x11103, 0x11133, 0x11135, 0x11173, 0x11174, 0x111c0, 0x111c1, 0x111ca, 0x111cb,
  0x11235, 0x11236, 0x11237, 0x112e9, 0x112ea, 0x112eb, 0x1133c, 0x1133d, 0x1134d, 0x1134e, 0x11366,
  0x1136d, 0x11370, 0x11375, 0x11442, 0x11443, 0x11446, 0x11447, 0x114c2, 0x114c3, 0x114c4, 0x115bf,
  0x115c0, 0x115c1, 0x1163f, 0x11640, 0x116b6, 0x116b7, 0x116b8, 0x1172b, 0x1172c, 0x11c3f, 0x11c40,
  0x16af0, 0x16af5, 0x16b30, 0x16b37, 0x1bc9e, 0x1bc9f, 0x1d165, 0x1d167, 0x1d16a, 0x1d16d, 0x1d16e,
  0x1d173, 0x1d17b, 0x1d183, 0x1d185, 0x1d18a, 0x1d18c, 0x1d1aa, 0x1d1ae, 0x1d242, 0x1d245, 0x1e000,
  0x1e007, 0x1e008, 0x1e019, 0x1e01b, 0x1e022, 0x1e023, 0x1e025, 0x1e026, 0x1e02b, 0x1e8d0, 0x1e8d7,
  0x1e944, 0x1e94a, 0x1e94b,
]

// The class before the first of those, and then from each one on.
pub const classes: [u8] = [
  0, 230, 232, 220, 232, 216, 220, 202, 220, 202, 220, 1, 220, 230, 240, 230, 220, 230, 220, 0, 230,
  220, 230, 232, 220, 230, 233, 234, 233, 234, 233, 230, 0, 230, 0, 220, 230, 220, 230, 222, 220,
  230, 220, 230, 220, 230, 222, 228, 230, 10, 11, 12, 13, 14, 15, 16, 17, 18, 19, 20, 21, 22, 0, 23,
  0, 24, 25, 0, 230, 220, 0, 18, 0, 230, 30, 31, 32, 0, 27, 28, 29, 30, 31, 32, 33, 34, 230, 220,
  230, 220, 230, 220, 0, 35, 0, 230, 0, 230, 220, 230, 0, 230, 0, 220, 230, 220, 0, 36, 0, 230, 220,
  230, 220, 230, 220, 230, 220, 230, 220, 230, 220, 230, 220, 230, 220, 230, 220, 230, 0, 230, 220,
  230, 0, 230, 0, 230, 0, 230, 0, 230, 0, 220, 0, 230, 0, 220, 230, 220, 230, 220, 230, 220, 27, 28,
  29, 230, 220, 230, 220, 230, 0, 7, 0, 9, 0, 230, 220, 230, 0, 7, 0, 9, 0, 7, 0, 9, 0, 7, 0, 9, 0,
  7, 0, 9, 0, 9, 0, 9, 0, 84, 91, 0, 7, 0, 9, 0, 9, 0, 9, 0, 103, 9, 0, 107, 0, 118, 0, 122, 0, 220,
  0, 220, 0, 220, 0, 216, 0, 129, 130, 0, 132, 0, 130, 0, 130, 0, 230, 9, 0, 230, 0, 220, 0, 7, 0,
  9, 0, 220, 0, 230, 0, 9, 0, 9, 0, 9, 0, 230, 0, 228, 0, 222, 230, 220, 0, 230, 220, 0, 9, 0, 230,
  0, 220, 0, 230, 220, 230, 220, 0, 7, 0, 9, 0, 230, 220, 230, 0, 9, 0, 7, 0, 9, 0, 7, 0, 230, 0, 1,
  220, 230, 220, 230, 0, 1, 0, 220, 0, 230, 0, 230, 0, 230, 220, 230, 220, 230, 234, 214, 220, 202,
  230, 0, 230, 233, 220, 230, 220, 0, 230, 1, 230, 1, 230, 0, 230, 0, 1, 230, 220, 230, 1, 220, 230,
  0, 230, 0, 9, 0, 230, 0, 218, 228, 232, 222, 224, 0, 8, 0, 230, 0, 230, 0, 230, 0, 230, 0, 9, 0,
  9, 0, 230, 0, 220, 0, 9, 0, 7, 0, 9, 0, 230, 0, 230, 220, 0, 230, 0, 230, 0, 230, 0, 9, 0, 9, 0,
  26, 0, 230, 220, 230, 0, 220, 0, 220, 0, 230, 0, 220, 0, 230, 0, 230, 1, 220, 0, 9, 0, 230, 220,
  0, 9, 0, 9, 0, 9, 7, 0, 230, 0, 9, 0, 7, 0, 9, 0, 7, 0, 9, 7, 0, 7, 9, 0, 7, 0, 9, 0, 230, 0, 230,
  0, 9, 0, 7, 0, 9, 7, 0, 9, 7, 0, 9, 0, 9, 7, 0, 9, 0, 9, 0, 1, 0, 230, 0, 1, 0, 216, 1, 0, 226,
  216, 0, 220, 0, 230, 220, 0, 230, 0, 230, 0, 230, 0, 230, 0, 230, 0, 230, 0, 230, 0, 220, 0, 230,
  7, 0,
]

// The pairs that NFC joins, in rising order, leaving out Hangul and accents up to U+036F.
pub const joining_pairs: [(u32, u32)] = [
  (0x622, 0x655),
  (0x623, 0x655),
  (0x627, 0x653),
  (0x627, 0x654),
  (0x627, 0x655),
  (0x648, 0x654),
  (0x64a, 0x654),
  (0x6c1, 0x654),
  (0x6d2, 0x654),
  (0x6d5, 0x654),
  (0x928, 0x93c),
  (0x930, 0x93c),
  (0x933, 0x93c),
  (0x9c7, 0x9be),
  (0x9c7, 0x9d7),
  (0xb47, 0xb3e),
  (0xb47, 0xb56),
  (0xb47, 0xb57),
  (0xb92, 0xbd7),
  (0xbc6, 0xbbe),
  (0xbc6, 0xbd7),
  (0xbc7, 0xbbe),
  (0xc46, 0xc56),
  (0xcbf, 0xcd5),
  (0xcc6, 0xcc2),
  (0xcc6, 0xcd5),
  (0xcc6, 0xcd6),
  (0xcca, 0xcd5),
  (0xd46, 0xd3e),
  (0xd46, 0xd57),
  (0xd47, 0xd3e),
  (0xdd9, 0xdca),
  (0xdd9, 0xdcf),
  (0xdd9, 0xddf),
  (0xddc, 0xdca),
  (0x1025, 0x102e),
  (0x1b05, 0x1b35),
  (0x1b07, 0x1b35),
  (0x1b09, 0x1b35),
  (0x1b0b, 0x1b35),
  (0x1b0d, 0x1b35),
  (0x1b11, 0x1b35),
  (0x1b3a, 0x1b35),
  (0x1b3c, 0x1b35),
  (0x1b3e, 0x1b35),
  (0x1b3f, 0x1b35),
  (0x1b42, 0x1b35),
  (0x3046, 0x3099),
  (0x304b, 0x3099),
  (0x304d, 0x3099),
  (0x304f, 0x3099),
  (0x3051, 0x3099),
  (0x3053, 0x3099),
  (0x3055, 0x3099),
  (0x3057, 0x3099),
  (0x3059, 0x3099),
  (0x305b, 0x3099),
  (0x305d, 0x3099),
  (0x305f, 0x3099),
  (0x3061, 0x3099),
  (0x3064, 0x3099),
  (0x3066, 0x3099),
  (0x3068, 0x3099),
  (0x306f, 0x3099),
  (0x306f, 0x309a),
  (0x3072, 0x3099),
  (0x3072, 0x309a),
  (0x3075, 0x3099),
  (0x3075, 0x309a),
  (0x3078, 0x3099),
  (0x3078, 0x309a),
  (0x307b, 0x3099),
  (0x307b, 0x309a),
  (0x309d, 0x3099),
  (0x30a6, 0x3099),
  (0x30ab, 0x3099),
  (0x30ad, 0x3099),
  (0x30af, 0x3099),
  (0x30b1, 0x3099),
  (0x30b3, 0x3099),
  (0x30b5, 0x3099),
  (0x30b7, 0x3099),
  (0x30b9, 0x3099),
  (0x30bb, 0x3099),
  (0x30bd, 0x3099),
  (0x30bf, 0x3099),
  (0x30c1, 0x3099),
  (0x30c4, 0x3099),
  (0x30c6, 0x3099),
  (0x30c8, 0x3099),
  (0x30cf, 0x3099),
  (0x30cf, 0x309a),
  (0x30d2, 0x3099),
  (0x30d2, 0x309a),
  (0x30d5, 0x3099),
  (0x30d5, 0x309a),
  (0x30d8, 0x3099),
  (0x30d8, 0x309a),
  (0x30db, 0x3099),
  (0x30db, 0x309a),
  (0x30ef, 0x3099),
  (0x30f0, 0x3099),
  (0x30f1, 0x3099),
  (0x30f2, 0x3099),
  (0x30fd, 0x3099),
  (0x11099, 0x110ba),
  (0x1109b, 0x110ba),
  (0x110a5, 0x110ba),
  (0x11131, 0x11127),
  (0x11132, 0x11127),
  (0x11347, 0x1133e),
  (0x11347, 0x11357),
  (0x114b9, 0x114b0),
  (0x114b9, 0x114ba),
  (0x114b9, 0x114bd),
  (0x115b8, 0x115af),
  (0x115b9, 0x115af),
]

// Runs of capitals: the first, the last, the step, and the distance to each small letter.
pub const capital_runs: [(Int, Int, Int, Int)] = [
  (0xc0, 0xd6, 1, 32),
  (0xd8, 0xde, 1, 32),
  (0x100, 0x12e, 2, 1),
  (0x132, 0x136, 2, 1),
  (0x139, 0x147, 2, 1),
  (0x14a, 0x176, 2, 1),
  (0x178, 0x178, 1, -121),
  (0x179, 0x17d, 2, 1),
  (0x181, 0x181, 1, 210),
  (0x182, 0x184, 2, 1),
  (0x186, 0x186, 1, 206),
  (0x187, 0x187, 2, 1),
  (0x189, 0x18a, 1, 205),
  (0x18b, 0x18b, 2, 1),
  (0x18e, 0x18e, 1, 79),
  (0x18f, 0x18f, 1, 202),
  (0x190, 0x190, 1, 203),
  (0x191, 0x191, 2, 1),
  (0x193, 0x193, 1, 205),
  (0x194, 0x194, 1, 207),
  (0x196, 0x196, 1, 211),
  (0x197, 0x197, 1, 209),
  (0x198, 0x198, 2, 1),
  (0x19c, 0x19c, 1, 211),
  (0x19d, 0x19d, 1, 213),
  (0x19f, 0x19f, 1, 214),
  (0x1a0, 0x1a4, 2, 1),
  (0x1a6, 0x1a6, 1, 218),
  (0x1a7, 0x1a7, 2, 1),
  (0x1a9, 0x1a9, 1, 218),
  (0x1ac, 0x1ac, 2, 1),
  (0x1ae, 0x1ae, 1, 218),
  (0x1af, 0x1af, 2, 1),
  (0x1b1, 0x1b2, 1, 217),
  (0x1b3, 0x1b5, 2, 1),
  (0x1b7, 0x1b7, 1, 219),
  (0x1b8, 0x1b8, 2, 1),
  (0x1bc, 0x1bc, 2, 1),
  (0x1c4, 0x1c4, 1, 2),
  (0x1c7, 0x1c7, 1, 2),
  (0x1ca, 0x1ca, 1, 2),
  (0x1cd, 0x1db, 2, 1),
  (0x1de, 0x1ee, 2, 1),
  (0x1f1, 0x1f1, 1, 2),
  (0x1f4, 0x1f4, 2, 1),
  (0x1f6, 0x1f6, 1, -97),
  (0x1f7, 0x1f7, 1, -56),
  (0x1f8, 0x21e, 2, 1),
  (0x220, 0x220, 1, -130),
  (0x222, 0x232, 2, 1),
  (0x23a, 0x23a, 1, 10795),
  (0x23b, 0x23b, 2, 1),
  (0x23d, 0x23d, 1, -163),
  (0x23e, 0x23e, 1, 10792),
  (0x241, 0x241, 2, 1),
  (0x243, 0x243, 1, -195),
  (0x244, 0x244, 1, 69),
  (0x245, 0x245, 1, 71),
  (0x246, 0x24e, 2, 1),
  (0x370, 0x372, 2, 1),
  (0x376, 0x376, 2, 1),
  (0x37f, 0x37f, 1, 116),
  (0x386, 0x386, 1, 38),
  (0x388, 0x38a, 1, 37),
  (0x38c, 0x38c, 1, 64),
  (0x38e, 0x38f, 1, 63),
  (0x391, 0x3a1, 1, 32),
  (0x3a3, 0x3ab, 1, 32),
  (0x3cf, 0x3cf, 1, 8),
  (0x3d8, 0x3ee, 2, 1),
  (0x3f7, 0x3f7, 2, 1),
  (0x3f9, 0x3f9, 1, -7),
  (0x3fa, 0x3fa, 2, 1),
  (0x3fd, 0x3ff, 1, -130),
  (0x400, 0x40f, 1, 80),
  (0x410, 0x42f, 1, 32),
  (0x460, 0x480, 2, 1),
  (0x48a, 0x4be, 2, 1),
  (0x4c0, 0x4c0, 1, 15),
  (0x4c1, 0x4cd, 2, 1),
  (0x4d0, 0x52e, 2, 1),
  (0x531, 0x556, 1, 48),
  (0x10a0, 0x10c5, 1, 7264),
  (0x10c7, 0x10c7, 1, 7264),
  (0x10cd, 0x10cd, 1, 7264),
  (0x1e00, 0x1e94, 2, 1),
  (0x1ea0, 0x1efe, 2, 1),
  (0x1f08, 0x1f0f, 1, -8),
  (0x1f18, 0x1f1d, 1, -8),
  (0x1f28, 0x1f2f, 1, -8),
  (0x1f38, 0x1f3f, 1, -8),
  (0x1f48, 0x1f4d, 1, -8),
  (0x1f59, 0x1f59, 1, -8),
  (0x1f5b, 0x1f5b, 1, -8),
  (0x1f5d, 0x1f5d, 1, -8),
  (0x1f5f, 0x1f5f, 1, -8),
  (0x1f68, 0x1f6f, 1, -8),
  (0x1fb8, 0x1fb9, 1, -8),
  (0x1fba, 0x1fbb, 1, -74),
  (0x1fc8, 0x1fcb, 1, -86),
  (0x1fd8, 0x1fd9, 1, -8),
  (0x1fda, 0x1fdb, 1, -100),
  (0x1fe8, 0x1fe9, 1, -8),
  (0x1fea, 0x1feb, 1, -112),
  (0x1fec, 0x1fec, 1, -7),
  (0x1ff8, 0x1ff9, 1, -128),
  (0x1ffa, 0x1ffb, 1, -126),
  (0x2132, 0x2132, 1, 28),
  (0x2160, 0x216f, 1, 16),
  (0x2183, 0x2183, 2, 1),
  (0x24b6, 0x24cf, 1, 26),
  (0x2c00, 0x2c2e, 1, 48),
  (0x2c60, 0x2c60, 2, 1),
  (0x2c62, 0x2c62, 1, -10743),
  (0x2c63, 0x2c63, 1, -3814),
  (0x2c64, 0x2c64, 1, -10727),
  (0x2c67, 0x2c6b, 2, 1),
  (0x2c6d, 0x2c6d, 1, -10780),
  (0x2c6e, 0x2c6e, 1, -10749),
  (0x2c6f, 0x2c6f, 1, -10783),
  (0x2c70, 0x2c70, 1, -10782),
  (0x2c72, 0x2c72, 2, 1),
  (0x2c75, 0x2c75, 2, 1),
  (0x2c7e, 0x2c7f, 1, -10815),
  (0x2c80, 0x2ce2, 2, 1),
  (0x2ceb, 0x2ced, 2, 1),
  (0x2cf2, 0x2cf2, 2, 1),
  (0xa640, 0xa66c, 2, 1),
  (0xa680, 0xa69a, 2, 1),
  (0xa722, 0xa72e, 2, 1),
  (0xa732, 0xa76e, 2, 1),
  (0xa779, 0xa77b, 2, 1),
  (0xa77d, 0xa77d, 1, -35332),
  (0xa77e, 0xa786, 2, 1),
  (0xa78b, 0xa78b, 2, 1),
  (0xa78d, 0xa78d, 1, -42280),
  (0xa790, 0xa792, 2, 1),
  (0xa796, 0xa7a8, 2, 1),
  (0xa7aa, 0xa7aa, 1, -42308),
  (0xa7ab, 0xa7ab, 1, -42319),
  (0xa7ac, 0xa7ac, 1, -42315),
  (0xa7ad, 0xa7ad, 1, -42305),
  (0xa7ae, 0xa7ae, 1, -42308),
  (0xa7b0, 0xa7b0, 1, -42258),
  (0xa7b1, 0xa7b1, 1, -42282),
  (0xa7b2, 0xa7b2, 1, -42261),
  (0xa7b3, 0xa7b3, 1, 928),
  (0xa7b4, 0xa7b6, 2, 1),
  (0xff21, 0xff3a, 1, 32),
  (0x10400, 0x10427, 1, 40),
  (0x104b0, 0x104d3, 1, 40),
  (0x10c80, 0x10cb2, 1, 64),
  (0x118a0, 0x118bf, 1, 32),
  (0x1e900, 0x1e921, 1, 34),
]
