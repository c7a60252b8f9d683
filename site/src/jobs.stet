// The porter's ten jobs.
import ./layout { Place }
import ./luggage { Piece }
import ./route { Ramp }

// `start` is what's on the cart when the job is first opened, and `answers` has the head
// porter's pile for each of his trips.
pub data Job {
  title: Text,
  story: Text,
  advice: Text,
  luggage: List<Piece>,
  ramps: List<Ramp>,
  start: List<Place> = [],
  answers: List<List<Place>>,
}

pub fn Job.par(self) -> Size { @answers.size }

pub fn Job.trips_allowed(self) -> Int { @par() + 1 }

pub const all: List<Job> = [
  Job {
    title: "First Day",
    story: "The night porter left it like this. Roll it and see what happens, or make a better job of it.",
    advice: "Heavy cases belong low down. The higher the weight, the less it can lean.",
    luggage: [:rose_hatbox, :tan_suitcase, :steamer_trunk, :mint_hatbox],
    ramps: [Ramp { name: "Front step", slope: -14 }, Ramp { name: "Palm Court ramp", slope: 30 }],
    start: [
      Place { piece: :tan_suitcase, x: 10, y: 0 },
      Place { piece: :rose_hatbox, x: 15, y: 40 },
      Place { piece: :steamer_trunk, x: 20, y: 70 },
    ],
    answers: [
      [
        Place { piece: :steamer_trunk, x: -15, y: 0, is_flipped: true },
        Place { piece: :mint_hatbox, x: 75, y: 0, is_flipped: true },
        Place { piece: :tan_suitcase, x: -10, y: 50, turns: 2, is_flipped: true },
        Place { piece: :rose_hatbox, x: 15, y: 90, turns: 2, is_flipped: true },
      ],
    ],
  },
  Job {
    title: "The Admiral",
    story: "He has a room at the top of the Grand Ramp, and it's uphill all the way.",
    advice: "Uphill, a pile leans back. Flip a case to put its weight toward the front.",
    luggage: [:top_hat_box, :wardrobe, :sea_chest, :red_suitcase, :valise],
    ramps: [Ramp { name: "Grand Ramp", slope: -50 }],
    answers: [
      [
        Place { piece: :wardrobe, x: 10, y: 0, turns: 1 },
        Place { piece: :sea_chest, x: 0, y: 50 },
        Place { piece: :red_suitcase, x: 70, y: 50, is_flipped: true },
        Place { piece: :valise, x: -5, y: 90, is_flipped: true },
        Place { piece: :top_hat_box, x: 40, y: 90, turns: 3 },
      ],
    ],
  },
  Job {
    title: "The Milliner",
    story: "Four hatboxes for the spring show. One of them took two men to lift.",
    advice: "A bigger mark means a heavier case, whatever the size of the box.",
    luggage: [:cabin_trunk, :tan_suitcase, :rose_hatbox, :mint_hatbox, :top_hat_box, :black_hatbox],
    ramps: [Ramp { name: "Gallery ramp", slope: -42 }, Ramp { name: "Ballroom ramp", slope: 48 }],
    answers: [
      [
        Place { piece: :cabin_trunk, x: 0, y: 0, turns: 2, is_flipped: true },
        Place { piece: :black_hatbox, x: 75, y: 0 },
        Place { piece: :tan_suitcase, x: -10, y: 35, turns: 2 },
        Place { piece: :top_hat_box, x: 50, y: 35, turns: 3 },
        Place { piece: :mint_hatbox, x: -10, y: 75, turns: 1 },
        Place { piece: :rose_hatbox, x: 15, y: 75, turns: 2 },
      ],
    ],
  },
  Job {
    title: "The Professor",
    story: "She never travels without her clock, her books or her parrot.",
    advice: "Nobody said that a clock has to stand up. A long case makes a good shelf.",
    luggage: [:steamer_trunk, :hamper, :red_suitcase, :valise, :parrot, :clock],
    ramps: [Ramp { name: "Library ramp", slope: 55 }, Ramp { name: "Mezzanine ramp", slope: -40 }],
    answers: [
      [
        Place { piece: :clock, x: -5, y: 0, turns: 3 },
        Place { piece: :valise, x: -20, y: 30, is_flipped: true },
        Place { piece: :steamer_trunk, x: 25, y: 30 },
        Place { piece: :red_suitcase, x: 5, y: 80 },
        Place { piece: :hamper, x: 60, y: 80 },
        Place { piece: :parrot, x: 70, y: 110, turns: 1 },
      ],
    ],
  },
  Job {
    title: "The Band",
    story: "They're on in five minutes, and they want their fee and their champagne.",
    advice: "Two short piles beat one tall one, if each has enough to stand on.",
    luggage: [
      :cabin_trunk, :champagne, :red_suitcase, :tan_suitcase, :trombone, :mint_hatbox, :strongbox,
    ],
    ramps: [
      Ramp { name: "Bandstand ramp", slope: -50 },
      Ramp { name: "Stage door ramp", slope: 46 },
    ],
    answers: [
      [
        Place { piece: :trombone, x: 0, y: 0, turns: 2, is_flipped: true },
        Place { piece: :cabin_trunk, x: 0, y: 20, turns: 2 },
        Place { piece: :strongbox, x: 75, y: 20, is_flipped: true },
        Place { piece: :mint_hatbox, x: 80, y: 45, turns: 1 },
        Place { piece: :red_suitcase, x: -25, y: 55 },
        Place { piece: :champagne, x: 30, y: 55, is_flipped: true },
        Place { piece: :tan_suitcase, x: 40, y: 90, turns: 2, is_flipped: true },
      ],
    ],
  },
  Job {
    title: "The Duchess",
    story: "The way to her suite is down the steepest ramp in the house.",
    advice: "A small, heavy case at the back is a counterweight for the whole pile.",
    luggage: [
      :steamer_trunk, :wardrobe, :tan_suitcase, :rose_hatbox, :top_hat_box, :parrot, :strongbox,
    ],
    ramps: [Ramp { name: "Cloakroom ramp", slope: -28 }, Ramp { name: "Royal ramp", slope: 60 }],
    answers: [
      [
        Place { piece: :steamer_trunk, x: 5, y: 0, is_flipped: true },
        Place { piece: :strongbox, x: -5, y: 50 },
        Place { piece: :wardrobe, x: 25, y: 50, turns: 3, is_flipped: true },
        Place { piece: :top_hat_box, x: -20, y: 75, turns: 1, is_flipped: true },
        Place { piece: :tan_suitcase, x: 25, y: 100, turns: 2, is_flipped: true },
        Place { piece: :rose_hatbox, x: 85, y: 100, turns: 3, is_flipped: true },
        Place { piece: :parrot, x: 35, y: 140, turns: 3, is_flipped: true },
      ],
    ],
  },
  Job {
    title: "The Wedding",
    story: "Eight presents, three ramps, and the bride's mother is watching.",
    advice: "Mend the weakest group first. Nothing else changes the safe slope.",
    luggage: [
      :sea_chest, :cabin_trunk, :champagne, :hamper, :red_suitcase, :black_hatbox, :top_hat_box,
      :clock,
    ],
    ramps: [
      Ramp { name: "Terrace ramp", slope: 24 },
      Ramp { name: "Chapel ramp", slope: -48 },
      Ramp { name: "Garden ramp", slope: 42 },
    ],
    answers: [
      [
        Place { piece: :clock, x: -10, y: 0, turns: 1, is_flipped: true },
        Place { piece: :black_hatbox, x: -20, y: 30, is_flipped: true },
        Place { piece: :cabin_trunk, x: 15, y: 30, turns: 2 },
        Place { piece: :top_hat_box, x: -20, y: 60, turns: 2 },
        Place { piece: :champagne, x: 5, y: 65 },
        Place { piece: :sea_chest, x: 55, y: 65, is_flipped: true },
        Place { piece: :hamper, x: 20, y: 100, turns: 3 },
        Place { piece: :red_suitcase, x: 55, y: 105, is_flipped: true },
      ],
    ],
  },
  Job {
    title: "The Boat Train",
    story: "Everyone is leaving at once, and there's still only one cart.",
    advice: "Use the full width. A case can overhang, so long as its group's weight doesn't.",
    luggage: [
      :steamer_trunk, :wardrobe, :sea_chest, :trombone, :tan_suitcase, :valise, :strongbox,
      :rose_hatbox, :parrot,
    ],
    ramps: [
      Ramp { name: "Lobby ramp", slope: 20 },
      Ramp { name: "Footbridge", slope: -30 },
      Ramp { name: "Platform ramp", slope: 38 },
    ],
    answers: [
      [
        Place { piece: :trombone, x: 5, y: 0, turns: 2 },
        Place { piece: :strongbox, x: 0, y: 20, turns: 3, is_flipped: true },
        Place { piece: :wardrobe, x: 25, y: 20, turns: 3, is_flipped: true },
        Place { piece: :steamer_trunk, x: -10, y: 70, is_flipped: true },
        Place { piece: :sea_chest, x: 85, y: 70, turns: 1 },
        Place { piece: :valise, x: -10, y: 120, is_flipped: true },
        Place { piece: :tan_suitcase, x: 40, y: 120, turns: 1, is_flipped: true },
        Place { piece: :rose_hatbox, x: 80, y: 140, turns: 2, is_flipped: true },
        Place { piece: :parrot, x: -25, y: 150, turns: 1 },
      ],
    ],
  },
  Job {
    title: "The Opera Company",
    story: "They've brought the costumes, the props and the soprano's parrot. It won't all go at once.",
    advice: "Every trip needs something long at the bottom, so don't send them all together.",
    luggage: [
      :steamer_trunk, :wardrobe, :sea_chest, :cabin_trunk, :tan_suitcase, :red_suitcase, :valise,
      :champagne, :clock, :trombone, :hamper, :parrot,
    ],
    ramps: [Ramp { name: "Foyer ramp", slope: -42 }, Ramp { name: "Orchestra ramp", slope: 46 }],
    answers: [
      [
        Place { piece: :trombone, x: -10, y: 0, turns: 2 },
        Place { piece: :steamer_trunk, x: 30, y: 20 },
        Place { piece: :wardrobe, x: -20, y: 20, turns: 2, is_flipped: true },
        Place { piece: :hamper, x: 35, y: 70, is_flipped: true },
        Place { piece: :red_suitcase, x: 40, y: 100, turns: 2 },
      ],
      [
        Place { piece: :clock, x: 0, y: 0, turns: 1 },
        Place { piece: :sea_chest, x: -20, y: 30 },
        Place { piece: :cabin_trunk, x: 50, y: 30, turns: 2 },
        Place { piece: :tan_suitcase, x: -15, y: 70, turns: 2, is_flipped: true },
        Place { piece: :champagne, x: 60, y: 65, is_flipped: true },
        Place { piece: :parrot, x: 5, y: 110, turns: 3 },
        Place { piece: :valise, x: 75, y: 100, turns: 1, is_flipped: true },
      ],
    ],
  },
  Job {
    title: "Closing for the Winter",
    story: "The guests have gone, and everything that they left is going to the storeroom.",
    advice: "Think of the last trip while you load the first. Leave it something to build on.",
    luggage: [
      :steamer_trunk, :wardrobe, :sea_chest, :cabin_trunk, :tan_suitcase, :red_suitcase, :valise,
      :rose_hatbox, :mint_hatbox, :top_hat_box, :black_hatbox, :champagne, :clock, :trombone,
      :hamper, :strongbox, :parrot,
    ],
    ramps: [
      Ramp { name: "Kitchen ramp", slope: 30 },
      Ramp { name: "Service ramp", slope: -56 },
      Ramp { name: "Cellar ramp", slope: 54 },
    ],
    answers: [
      [
        Place { piece: :trombone, x: -5, y: 0, turns: 2, is_flipped: true },
        Place { piece: :black_hatbox, x: -10, y: 20, turns: 3 },
        Place { piece: :steamer_trunk, x: 20, y: 20 },
        Place { piece: :valise, x: 15, y: 70, is_flipped: true },
        Place { piece: :tan_suitcase, x: 60, y: 70, turns: 2, is_flipped: true },
        Place { piece: :rose_hatbox, x: 80, y: 110, turns: 2 },
      ],
      [
        Place { piece: :wardrobe, x: 5, y: 0, turns: 1 },
        Place { piece: :sea_chest, x: -25, y: 50 },
        Place { piece: :red_suitcase, x: 45, y: 50, is_flipped: true },
        Place { piece: :parrot, x: 60, y: 85, turns: 3, is_flipped: true },
        Place { piece: :mint_hatbox, x: 10, y: 90, turns: 3, is_flipped: true },
      ],
      [
        Place { piece: :clock, x: -5, y: 0, turns: 1, is_flipped: true },
        Place { piece: :cabin_trunk, x: 0, y: 30, turns: 2, is_flipped: true },
        Place { piece: :strongbox, x: 75, y: 30, is_flipped: true },
        Place { piece: :champagne, x: -10, y: 65 },
        Place { piece: :hamper, x: 45, y: 65 },
        Place { piece: :top_hat_box, x: -15, y: 100, turns: 1 },
      ],
    ],
  },
]
