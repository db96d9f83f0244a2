// The abbey's crypts: eight with plain barrels, and then four with mixed cargo. Each lot goes from
// the easiest to the hardest.
import ./barrels { keg, plain, tun }
import ./crypt { Crypt, Wall }
import ./game { Level }

pub const all: List<Level> = [
  Level {
    name: "The Undercroft",
    hint: "Hold until the water reaches the green band, then tap to keep it there.",
    crypt: Crypt { walls: [Wall { at: 11, top: 60, arch: 170 }], grates: [0, 1] },
    cistern: 6000,
    barrels: [430, 350, 270].map(plain),
  },
  Level {
    name: "The Low Arch",
    hint: "A high wall, and then a low arch. Flood for the one, and let it ebb for the other.",
    crypt: Crypt {
      walls: [Wall { at: 7, top: 100, arch: 200 }, Wall { at: 14, top: 30, arch: 115 }],
      grates: [0, 1, 2],
    },
    cistern: 6000,
    barrels: [290, 225, 160, 95].map(plain),
  },
  Level {
    name: "The Night Stair",
    hint: "Each wall is higher than the last. Get every barrel over before you climb.",
    crypt: Crypt {
      walls: [
        Wall { at: 6, top: 25, arch: 100 },
        Wall { at: 12, top: 80, arch: 150 },
        Wall { at: 18, top: 135, arch: 205 },
      ],
      grates: [0, 1, 3],
    },
    cistern: 7000,
    barrels: [250, 198, 146, 94, 42].map(plain),
  },
  Level {
    name: "The Dry Well",
    hint: "The narrow chamber fills in a rush once the water spills. Don't miss its low arch.",
    crypt: Crypt {
      walls: [
        Wall { at: 7, top: 120, arch: 195 },
        Wall { at: 10, top: 25, arch: 105 },
        Wall { at: 17, top: 75, arch: 145 },
      ],
      grates: [0, 1, 2, 3],
    },
    cistern: 11_000,
    barrels: [450, 395, 290, 225, 160, 95].map(plain),
  },
  Level {
    name: "The Ossuary",
    hint: "The second chamber can't hold every barrel, so it will take more than one flood.",
    crypt: Crypt {
      walls: [
        Wall { at: 8, top: 90, arch: 160 },
        Wall { at: 12, top: 35, arch: 105 },
        Wall { at: 17, top: 60, arch: 135 },
      ],
      grates: [0, 1, 2, 3],
    },
    cistern: 9000,
    barrels: [540, 350, 295, 240, 185, 130, 75].map(plain),
  },
  Level {
    name: "The Prior's Teeth",
    hint: "High, low, high, low. One tide can serve two walls at once.",
    crypt: Crypt {
      walls: [
        Wall { at: 5, top: 105, arch: 170 },
        Wall { at: 10, top: 50, arch: 115 },
        Wall { at: 14, top: 110, arch: 175 },
        Wall { at: 19, top: 45, arch: 115 },
      ],
      grates: [0, 1, 2, 3, 4],
    },
    cistern: 16_000,
    barrels: [640, 585, 440, 380, 190, 130, 70].map(plain),
  },
  Level {
    name: "The Needle's Eye",
    hint: "There's barely a hand's breadth to spare under these arches. Use short taps.",
    crypt: Crypt {
      walls: [
        Wall { at: 6, top: 55, arch: 108 },
        Wall { at: 11, top: 95, arch: 148 },
        Wall { at: 15, top: 70, arch: 123 },
        Wall { at: 19, top: 120, arch: 173 },
      ],
      grates: [0, 2, 3, 4],
    },
    cistern: 12_000,
    barrels: [690, 490, 430, 370, 245, 190, 135, 80].map(plain),
  },
  Level {
    name: "The Abbot's Vault",
    hint: "Five walls, ten barrels and not a drop to waste. The abbot is watching.",
    crypt: Crypt {
      walls: [
        Wall { at: 5, top: 70, arch: 130 },
        Wall { at: 9, top: 125, arch: 183 },
        Wall { at: 12, top: 45, arch: 110 },
        Wall { at: 16, top: 100, arch: 158 },
        Wall { at: 19, top: 60, arch: 120 },
      ],
      grates: [0, 1, 2, 3, 4, 5],
    },
    cistern: 15_000,
    barrels: [750, 690, 550, 495, 400, 345, 200, 148, 96, 44].map(plain),
  },
  Level {
    name: "The Cooperage",
    hint: "Dark tuns need deep water. Pale kegs burst if you pin them under an arch.",
    crypt: Crypt {
      walls: [Wall { at: 10, top: 30, arch: 115 }, Wall { at: 16, top: 95, arch: 180 }],
      grates: [0, 1, 2],
    },
    cistern: 5000,
    barrels: [tun(640), keg(400), keg(240), tun(130), plain(40)],
  },
  Level {
    name: "The Cider Press",
    hint: "Get each keg out from under the low arch before you flood for the barrels behind.",
    crypt: Crypt {
      walls: [
        Wall { at: 7, top: 80, arch: 165 },
        Wall { at: 13, top: 45, arch: 125 },
        Wall { at: 16, top: 75, arch: 160 },
      ],
      grates: [0, 1, 2, 3],
    },
    cistern: 6300,
    barrels: [tun(710), keg(560), plain(510), keg(390), tun(270), plain(210), keg(80)],
  },
  Level {
    name: "The Almoner's Queue",
    hint: "A long queue will trap a keg under the third arch. Send the front barrels out first.",
    crypt: Crypt {
      walls: [
        Wall { at: 6, top: 45, arch: 125 },
        Wall { at: 10, top: 100, arch: 175 },
        Wall { at: 14, top: 30, arch: 105 },
        Wall { at: 19, top: 115, arch: 195 },
      ],
      grates: [0, 1, 2, 3, 4],
    },
    cistern: 11_500,
    barrels: [keg(810), tun(750), plain(550), keg(450), keg(410), tun(350), keg(90), plain(40)],
  },
  Level {
    name: "The Bishop's Tithe",
    hint: "Leave the stragglers for last, and start no flood with a keg under a low arch.",
    crypt: Crypt {
      walls: [
        Wall { at: 4, top: 60, arch: 135 },
        Wall { at: 9, top: 110, arch: 185 },
        Wall { at: 12, top: 30, arch: 100 },
        Wall { at: 16, top: 85, arch: 160 },
        Wall { at: 19, top: 120, arch: 195 },
      ],
      grates: [0, 1, 2, 3, 4, 5],
    },
    cistern: 17_000,
    barrels: [
      plain(890), keg(710), tun(650), plain(500), keg(400), keg(360), plain(310), tun(250),
      keg(100), tun(40),
    ],
  },
]
