// The six days of the story and the spare one, with the furniture, grain and visitors of each.
import ./broods { Brood, opening }
import ./cast { Kind }
import ./mind { learning_days }
import ./room { Furniture }
import ./thing { Stop, Visitor }
import ./vector { Vector }

pub const last_day = learning_days + 1
pub type DayNumber = Int where 1 <= it <= last_day

pub data Day {
  title: Text,
  story: Text,
  furniture: List<Furniture>,
  spills: List<Vector>,
  visitors: List<Visitor>,
}

pub fn day(brood: Brood, number: DayNumber) -> read Day { calendars[Int(brood)][number - 1] }

const calendars: List<List<Day>> = Brood.all.map(brood => {
  [hatching_day(brood)] + working_days(brood) + [visiting_day, leaving_day]
})

table working_days(brood: Brood) -> List<Day> {
  :teapots_own => [knitting_day, baking_day, washing_day]
  :odd_couple  => [baking_day, washing_day, knitting_day]
  :three_pairs => [washing_day, knitting_day, baking_day]
  :strays      => [baking_day, knitting_day, washing_day]
}

// The farmer puts each prop back beside the nest overnight.
pub table home_of(prop: Kind) -> Vector {
  :jug  => Vector(215.0, 295.0)
  :loaf => Vector(225.0, 555.0)
  :boot => Vector(80.0, 285.0)
  else  => Vector(265.0, 425.0)
}

// Once the door is open, the hen goes out this way, and then parades round the yard.
pub const way_out: List<Stop> = [Stop(800.0, 400.0, pause: 1.5s), Stop(1500.0, 400.0)]

pub const parade: List<Stop> = [
  Stop(1800.0, 400.0), Stop(1860.0, 460.0), Stop(1800.0, 530.0),
  Stop(1400.0, 530.0), Stop(1340.0, 460.0), Stop(1400.0, 400.0),
]

fn hatching_day(brood: Brood) -> Day {
  Day {
    title: "Hatching day",
    story: opening(brood),
    furniture: [Furniture(:churn, 470.0, 470.0), Furniture(:barrel, 740.0, 330.0)],
    spills: [Vector(370.0, 545.0), Vector(620.0, 430.0), Vector(840.0, 520.0)],
    visitors: [
      Visitor.caller(:cat, 1, [
        Stop(650.0, 245.0, pause: 3s),
        Stop(330.0, 330.0),
        Stop(60.0, 345.0),
        Stop(330.0, 240.0),
        Stop(500.0, 280.0, pause: 3s),
      ]),
      Visitor.caller(:mouse, 1, [
        Stop(880.0, 570.0, pause: 13.5s),
        Stop(300.0, 570.0),
        Stop(200.0, 490.0),
        Stop(55.0, 500.0),
        Stop(120.0, 585.0),
        Stop(600.0, 585.0),
      ]),
    ],
  }
}

const knitting_day = Day {
  title: "Knitting day",
  story: "Mind the runaway ball of wool, which is awfully red and round.",
  furniture: [
    Furniture(:basket, 430.0, 470.0), Furniture(:basket, 690.0, 330.0),
    Furniture(:churn, 740.0, 510.0),
  ],
  spills: [Vector(580.0, 550.0), Vector(865.0, 545.0), Vector(830.0, 260.0)],
  visitors: [
    Visitor.caller(:wool, 3, [
      Stop(880.0, 420.0, pause: 2s),
      Stop(560.0, 420.0),
      Stop(340.0, 360.0),
      Stop(330.0, 570.0),
      Stop(640.0, 570.0, pause: 1s),
      Stop(640.0, 430.0),
    ]),
    Visitor.caller(:cat, 2, [Stop(650.0, 235.0, pause: 12s), Stop(900.0, 235.0, pause: 9s)]),
  ],
}

const baking_day = Day {
  title: "Baking day",
  story: "There are flour sacks everywhere, and a chick can't love what it can't see. Take the corners slowly.",
  furniture: [
    Furniture(:sack, 390.0, 440.0), Furniture(:sack, 560.0, 505.0), Furniture(:sack, 665.0, 345.0),
    Furniture(:sack, 770.0, 490.0), Furniture(:barrel, 820.0, 320.0),
  ],
  spills: [Vector(450.0, 560.0), Vector(875.0, 555.0), Vector(745.0, 245.0)],
  visitors: [
    Visitor.caller(:mouse, 3, [
      Stop(890.0, 410.0, pause: 1s),
      Stop(490.0, 420.0),
      Stop(470.0, 580.0),
      Stop(670.0, 580.0, pause: 1s),
      Stop(670.0, 430.0),
    ]),
    Visitor.caller(:cat, 2, [
      Stop(900.0, 235.0, pause: 3s),
      Stop(340.0, 260.0, pause: 3s),
      Stop(570.0, 410.0),
      Stop(740.0, 410.0),
      Stop(740.0, 250.0),
    ]),
  ],
}

const washing_day = Day {
  title: "Washing day",
  story: "A goose has come in with the laundry. She has feathers, she struts, and she would love six chicks of her own.",
  furniture: [
    Furniture(:tub, 470.0, 470.0), Furniture(:tub, 740.0, 380.0), Furniture(:churn, 335.0, 285.0),
  ],
  spills: [Vector(630.0, 555.0), Vector(875.0, 500.0), Vector(820.0, 250.0)],
  visitors: [
    Visitor.caller(:goose, 3, [
      Stop(870.0, 300.0, pause: 2s),
      Stop(630.0, 280.0),
      Stop(370.0, 390.0),
      Stop(360.0, 570.0),
      Stop(850.0, 550.0, pause: 1s),
    ]),
    Visitor.caller(:wool, 3, [Stop(610.0, 450.0, pause: 6s), Stop(900.0, 580.0, pause: 4s)]),
  ],
}

const visiting_day = Day {
  title: "The hen looks in",
  story: "Here she is, on the last day that the chicks can learn. Lead them to her, then keep still or slip out of sight. She knows where the grain is.",
  furniture: [Furniture(:barrel, 420.0, 470.0), Furniture(:churn, 720.0, 400.0)],
  spills: [Vector(830.0, 280.0), Vector(840.0, 530.0), Vector(600.0, 520.0)],
  visitors: [
    Visitor.lodger(:hen, [
      Stop(830.0, 280.0, pause: 4s),
      Stop(840.0, 530.0, pause: 4s),
      Stop(600.0, 520.0, pause: 4s),
      Stop(515.0, 275.0, pause: 6s),
    ]),
    Visitor.caller(:mouse, 2, [Stop(900.0, 585.0, pause: 5s), Stop(340.0, 585.0, pause: 5s)]),
  ],
}

pub const day_indoors = Day {
  ..visiting_day,
  title: "The hen looks in again",
  story: "The yard can wait until tomorrow. Their minds are made up, so there's nothing left to teach. Just see them all to bed fed and warm. The hen still knows where the grain is.",
}

const leaving_day = Day {
  title: "The open door",
  story: "Their minds are made up for good. Bring them past the goose to the hen, and open the door when they're hers.",
  furniture: [
    Furniture(:barrel, 440.0, 460.0), Furniture(:churn, 660.0, 290.0),
    Furniture(:sack, 640.0, 520.0),
  ],
  spills: [],
  visitors: [
    Visitor.lodger(:hen, [
      Stop(880.0, 330.0, pause: 1s),
      Stop(770.0, 370.0),
      Stop(780.0, 470.0, pause: 1s),
      Stop(885.0, 470.0),
    ]),
    Visitor.lodger(:goose, [
      Stop(560.0, 260.0, pause: 1s),
      Stop(350.0, 340.0),
      Stop(340.0, 570.0, pause: 1s),
      Stop(545.0, 560.0),
    ]),
  ],
}
