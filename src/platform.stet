// A platform, and where a train stands along it. A position is a number of centimetres from the
// platform's start, which is the end that has the first zone.
import json { Json }
import ./train { Carriage, Centimetres }

// A station's code or name, or a platform's name.
pub type Name = Text where it.size <= 200, "must have 200 bytes at most"

pub type Letter = Text where it.size == 1 and it[0] is 'A'..='Z', "must be a capital letter"

pub data Zone { letter: Letter, from: u32, to: u32 } where from < to, "must start before it ends"

Zone is Json {
  from as "from_cm"
  to as "to_cm"
}

// Small stations have no zones.
pub data Platform { name: Name, length: Centimetres, zones: List<Zone> = [] }
  where zones.all(zone => zone.to <= length), "has a zone that goes past its end",
    are_in_order(zones), "has zones that overlap, are out of order or share a letter"

Platform is Json { length as "length_cm" }

fn are_in_order(zones: [Zone]) -> Bool {
  every later in 0..zones.size {
    zones[..later].all(zone => zone.to <= zones[later].from and zone.letter != zones[later].letter)
  }
}

// The end of the platform that a train's front points to.
pub type Facing = start | end
Facing is Json

// Where one carriage stands. It may be past either end of the platform.
pub data Spot { carriage: Carriage, from: Int, to: Int } where from < to

// Each carriage is as far behind the front as those ahead of it are long.
pub spec fn is_laid(spots: [Spot], carriages: [Carriage], front: Int, facing: Facing) -> Bool {
  spots.size == carriages.size and every at, spot in spots {
    ahead = carriages[..at].sum(carriage => carriage.length)
    spot.carriage == carriages[at]
      and spot.to - spot.from == carriages[at].length
      and if facing is :start { spot.from == front + ahead } else { spot.to == front - ahead }
  }
}

// Lays out the carriages, which go from front to rear, behind a front that stops at `front`.
pub fn lay(carriages: [Carriage], front: i32, facing: Facing) -> List<Spot> {
  claim is_laid(result, carriages, front, facing)

  var spots = List<Spot>(), ahead = 0
  for carriage in carriages {
    from = match facing {
      :start => front + ahead
      :end => front - ahead - carriage.length
    }

    spots.push(Spot { carriage, from, to: from + carriage.length })
    ahead += carriage.length
  }

  spots
}

// We aren't told where a carriage's doors are, so all of it has to be beside the platform.
pub fn Spot.is_beside(self, platform: Platform) -> Bool { 0 <= @from and @to <= platform.length }

pub fn Spot.reaches_into(self, zone: Zone) -> Bool { @from < zone.to and zone.from < @to }

pub fn Spot.is_centred_in(self, zone: Zone) -> Bool {
  zone.from <= @from + (@to - @from) / 2 < zone.to
}
