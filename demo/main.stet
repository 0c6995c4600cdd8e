// Draws a tiny disk, breaks some of its sectors, and times reading it.

import platter { Arm, Disk, Geometry, Location, Mechanics, Zone }

const geometry = Geometry {
  heads: 2,
  zones: [
    Zone { cylinders: 2, sectors_per_track: 12, spares_per_cylinder: 1 },
    Zone { cylinders: 2, sectors_per_track: 8, spares_per_cylinder: 1 },
  ],
  mechanics: Mechanics { rpm: 7200, head_switch: 600us, adjacent_seek: 1.2ms, full_seek: 9ms },
}

// Prints a row for each track, with its sectors in the order that they pass the head.
fn draw(disk: Disk) {
  for cylinder in 0..geometry.zones.sum(zone => zone.cylinders) {
    for head in 0..geometry.heads {
      var row = "c{cylinder} h{head} ", sector = 0
      while disk.contents(Location { cylinder, head, sector }) is some(contents) {
        cell: Text = match contents {
          :block(block) => "{block}"
          :free_spare => "."
          :factory_defect => "#"
          :grown_defect => "X"
        }

        row.add(cell.pad_start(3))
        sector += 1
      }

      Console.print(row)
    }
  }
}

fn report(disk: Disk) {
  draw(disk)
  ms = F64(disk.transfer(Arm {}, 0, disk.block_count).total_ns()) / 1e6
  Console.print("Reading all {disk.block_count} blocks takes {ms.to_fixed(1)} ms.")
}

fn main() {
  var disk = Disk(geometry, [Location { cylinder: 0, head: 0, sector: 4 }])
  Console.print("# is a factory defect, X is a later one, and . is a free spare.\n")
  report(disk)

  Console.print("")
  for sector in [5, 6] {
    location = Location { cylinder: 1, head: 0, sector }
    if disk.add_defect(location) is :moved(move) {
      Console.print("Block {move.block} moved from {location} to {move.to}.")
    }
  }

  Console.print("")
  report(disk)
}
