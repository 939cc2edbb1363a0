// The crossings that can be played.
import json { Json }
import ./chart { Chart, shore }
import ./currents { Currents, Luck }
import ./point { Point }

// A crossing that uses no more than `par` pieces earns every star.
pub table Chapter | title: Str         | par: Int {
  first_fall      | "First Fall"       | 6
  brine_lake      | "The Brine Lake"   | 10
  timber_ship     | "The Timber Ship"  | 10
  turning_tide    | "The Turning Tide" | 10
  abyss           | "The Abyss"        | 15
  open_water      | "Open Water"       | 12
}

Chapter is Json

pub fn Chapter.next(self) -> Chapter? { Chapter.all.get(Int(self) + 1) }

pub const max_stars = 3

// The second star allows this many pieces over par.
pub const leeway = 2

pub fn Chapter.stars(self, pieces: Int) -> Int {
  if pieces <= @par { max_stars } else if pieces <= @par + leeway { 2 } else { 1 }
}

pub table story(chapter: Chapter) -> Str {
  :first_fall   => "A whale has come to rest, and it won't last. Build towns between it and the canyon."
  :brine_lake   => "Nothing can lie in the brine, and it's too wide to drift across. Follow the shore."
  :timber_ship  => "The current is against you, but an old wreck has wood to spare."
  :turning_tide => "Only the islands are firm ground, and the current between them turns every year."
  :abyss        => "The longest crossing, with few skulls. Hold back the quick, so that all travel together."
  :open_water   => "A wide plain, a full hold, and a current that wanders."
}

pub fn Chapter.is_left_to_chance(self) -> Bool { self == :open_water }

// Pass this as the luck to mean a game that was saved before Open Water's current wandered.
pub const old_currents: Luck? = none

// The crossing as a game with this luck finds it.
pub fn Chapter.chart(self, luck: Luck?) -> Chart { Chart { ..@floor(), currents: @currents(luck) } }

// The crossing in still water, for a caller that has no game and only wants the floor.
pub fn Chapter.floor(self) -> Chart {
  match self {
    :first_fall => first_fall
    :brine_lake => brine_lake
    :timber_ship => timber_ship
    :turning_tide => turning_tide
    :abyss => abyss
    :open_water => open_water
  }
}

fn Chapter.currents(self, luck: Luck?) -> Currents {
  match self {
    :first_fall | :brine_lake => :in_turn([Point(0, 0)])
    :timber_ship => :in_turn([Point(-8, -5)])
    :turning_tide => :in_turn([Point(4, -18), Point(4, 18)])
    :abyss => :in_turn([Point(8, 6), Point(-10, 0), Point(0, -12)])
    :open_water => if luck is some(drawn) {
      :wandering(drawn)
    } else {
      :in_turn([Point(6, 4), Point(6, -4)])  // These are the old currents.
    }
  }
}

// This goes for the old currents too.
pub proof fn open_water_turns_yearly(luck: Luck?, month: Size) {
  require month > 0

  spec chart = Chapter.open_water.chart(luck)
  claim (chart.current_in(month) != chart.current_in(month - 1)) == (month % 12 == 0)
}

pub proof fn luck_only_moves_open_water(chapter: Chapter, luck: Luck) {
  claim chapter.chart(luck)
    == if chapter == :open_water {
      Chart { ..chapter.chart(old_currents), currents: :wandering(luck) }
    } else {
      chapter.chart(old_currents)
    }
}

const first_fall = Chart {
  width: 1200,
  height: 560,
  whale: Point(170, 320),
  canyon: Point(1000, 280),
  cargo: [(:rib, 4), (:skull, 2), (:log, 3), (:rock, 2)],
}

const brine_lake = Chart {
  width: 1500,
  height: 720,
  whale: Point(170, 220),
  canyon: Point(1290, 240),
  cargo: [(:rib, 5), (:skull, 2), (:log, 5), (:rock, 4)],
  shores: [
    shore([
      (480, -160), (380, 90), (500, 250), (470, 430), (720, 530), (960, 470), (950, 280),
      (1090, 110), (1000, -160),
    ]),
    shore([(110, 540), (230, 500), (320, 600), (220, 690), (80, 650)]),
  ],
  brine_labels: [Point(720, 250), Point(195, 598)],
}

const timber_ship = Chart {
  width: 1500,
  height: 720,
  whale: Point(170, 480),
  canyon: Point(1300, 430),
  cargo: [(:rib, 5), (:skull, 2), (:log, 4), (:rock, 3)],
  shores: [
    shore([(560, 440), (740, 370), (930, 440), (1010, 620), (860, 800), (600, 760), (500, 600)]),
  ],
  brine_labels: [Point(750, 570)],
  wreckage: [
    (:log, Point(700, 210)), (:log, Point(700, 210)), (:log, Point(700, 210)),
    (:rock, Point(1080, 300)),
  ],
}

const turning_tide = Chart {
  width: 1600,
  height: 760,
  whale: Point(160, 400),
  canyon: Point(1400, 400),
  cargo: [(:rib, 5), (:skull, 3), (:log, 5), (:rock, 3)],
  shores: [
    shore([
      (330, -200), (250, 130), (340, 400), (270, 650), (360, 960), (1240, 960), (1310, 640),
      (1230, 400), (1320, 120), (1230, -200),
    ]),
    shore([(360, 190), (460, 140), (560, 210), (520, 310), (390, 310)]),
    shore([(650, 400), (760, 340), (870, 410), (830, 520), (690, 520)]),
    shore([(980, 200), (1090, 150), (1190, 220), (1150, 330), (1010, 320)]),
    shore([(480, 610), (560, 570), (630, 630), (570, 700), (490, 680)]),
  ],
  brine_labels: [Point(470, 450), Point(770, 210), Point(1040, 540)],
}

const abyss = Chart {
  width: 2000,
  height: 920,
  whale: Point(170, 260),
  canyon: Point(1800, 620),
  cargo: [(:rib, 7), (:skull, 2), (:log, 7), (:rock, 5)],
  shores: [
    shore([(430, -150), (380, 160), (520, 370), (760, 400), (880, 200), (850, -150)]),
    shore([
      (1060, 600), (1200, 460), (1430, 500), (1570, 720), (1500, 1080), (1080, 1080), (980, 800),
    ]),
  ],
  brine_labels: [Point(630, 190), Point(1280, 720)],
  wreckage: [(:skull, Point(640, 720)), (:rock, Point(1050, 360)), (:log, Point(1460, 170))],
}

const open_water = Chart {
  width: 1700,
  height: 800,
  whale: Point(190, 400),
  canyon: Point(1500, 400),
  cargo: [(:rib, 30), (:skull, 15), (:log, 25), (:rock, 15)],
}
