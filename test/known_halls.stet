// Large halls that once got too many lamps or took too long, and their limits. The scripts here try
// each in a facing or two, and slow/every_facing.stet tries all eight.

import ./facings { Facing }
import ./floors { Floor, WaistedHall, hall_with_bays, hall_with_passage }
import ./trial { try_floor }

pub data KnownHall {
  name: Text,
  floor: Floor,
  most: Int,
  stretch: Int = 1,
  usual_facings: List<Facing> = [:unturned],
}

pub fn KnownHall.try_in(self, facings: [Facing]) {
  for way in facings {
    try_floor("{@name}, {way.name}", @floor.facing(way), @most, @stretch)
  }
}

pub fn waisted_halls() -> List<KnownHall> {
  coarse = KnownHall { name: "waisted hall", floor: WaistedHall {}.drawn(50), most: 15 }
  fine = KnownHall {
    name: "fine waisted hall",
    floor: WaistedHall {}.drawn(1_000),
    most: 30,
    usual_facings: [:half_turned, :flipped_top_to_bottom],
  }

  finer = KnownHall { ..fine, name: "finer waisted hall", floor: WaistedHall {}.drawn(1_950) }

  // Only the corners at the near end can shine through this row from that side.
  off_center = KnownHall {
    name: "off-center row",
    floor: WaistedHall { row_x: 8_000_000 }.drawn(1_950),
    most: 30,
  }

  [coarse, fine, finer, off_center]
}

pub fn partitioned_halls() -> List<KnownHall> {
  bays = KnownHall { name: "bays", floor: hall_with_bays(is_centered: false), most: 1_310 }
  stretched_bays = KnownHall {
    ..bays,
    name: "stretched bays",
    floor: hall_with_bays(is_centered: true),
    stretch: 6_000_000_000_000,
  }

  passage = KnownHall {
    name: "passage",
    floor: hall_with_passage(1),
    most: 1_010,
    usual_facings: [:half_turned],
  }

  stretched_passage = KnownHall { ..passage, name: "stretched passage", stretch: 60_000_000_000 }
  [bays, stretched_bays, passage, stretched_passage]
}
