// A storage simulator that replays a trace against an array of 24 large disks.
//
// The trace is made up a piece at a time, as if it were read from a file, and only the work on the
// disks is timed. The checksum covers every answer, so two builds can be compared by their output.

import platter { Arm, Disk, Geometry, Location, Mechanics, Zone }
import random { Rng }

const disk_count = 24
const heads = 18
const zone_count = 40
const zone_cylinders = 12_500
const cylinders = zone_count * zone_cylinders
const factory_defects_per_disk = 100_000
const later_defects_per_disk = 20_000
const request_count = 20_000_000
const piece_size = 1000

type Drive { disk: Disk, arm: Arm = Arm {} }

// `sector` is the one to translate back to its block.
data Request { drive: Int, block: Int, count: Int, sector: Location }
type Event = request(Request) | defect(Int, Location)

// What's still to come for one disk.
type Source {
  block_count: Int,
  next_block: Int = 0,
  scattered_left: Int = later_defects_per_disk / 2,
  burst_sectors_left: Int = later_defects_per_disk / 2,
}

fn track_size(cylinder: Int) -> Int { 750 - 10 * (cylinder / zone_cylinders) }

fn geometry() -> Geometry {
  zones = List.filled_by(zone_count, zone => Zone {
    cylinders: zone_cylinders,
    sectors_per_track: track_size(zone * zone_cylinders),
    spares_per_cylinder: 4,
  })

  mechanics = Mechanics { rpm: 7200, head_switch: 700us, adjacent_seek: 1ms, full_seek: 16ms }
  Geometry { heads, zones, mechanics }
}

fn any_sector(edit rng: Rng) -> Location {
  cylinder = rng.below(cylinders)
  Location { cylinder, head: rng.below(heads), sector: rng.below(track_size(cylinder)) }
}

// A scratch is 1 to 3 sectors wide, and crosses up to 500 cylinders of one surface.
fn factory_defects(edit rng: Rng) -> List<Location> {
  var defects = List<Location>()
  defects.reserve_exact(factory_defects_per_disk)
  for _ in 0..factory_defects_per_disk / 2 { defects.push(any_sector(edit rng)) }
  while defects.size < factory_defects_per_disk {
    start = any_sector(edit rng)
    width = rng.between(1, 3)
    for cylinder in start.cylinder..min(start.cylinder + rng.between(10, 500), cylinders) {
      size = track_size(cylinder)
      first = start.sector * size / track_size(start.cylinder)
      for step in 0..min(width, factory_defects_per_disk - defects.size) {
        defects.push(Location { cylinder, head: start.head, sector: (first + step) % size })
      }
    }
  }

  defects
}

fn Source.next_request(edit self, drive: Int, edit rng: Rng) -> Request {
  count = if rng.below(100) == 0 { rng.between(2048, 16_384) } else { rng.between(8, 256) }
  is_sequential = rng.below(3) == 0 and @next_block + count <= @block_count
  block = if is_sequential { @next_block } else { rng.below(@block_count - count + 1) }
  @next_block = block + count
  Request { drive, block, count, sector: any_sector(edit rng) }
}

// Adds the defects that are due when `requests_left` are still to come.
fn Source.add_defects(
  edit self,
  drive: Int,
  requests_left: Int,
  edit rng: Rng,
  edit events: List<Event>,
) {
  allowed_left = later_defects_per_disk / 2 * requests_left / request_count
  while @scattered_left > allowed_left {
    events.push(:defect(drive, any_sector(edit rng)))
    @scattered_left -= 1
  }

  while @burst_sectors_left > allowed_left {
    start = any_sector(edit rng)
    length = min(rng.between(10, 200), @burst_sectors_left)
    for step in 0..length {
      sector = (start.sector + step) % track_size(start.cylinder)
      events.push(:defect(drive, Location { ..start, sector }))
    }

    @burst_sectors_left -= length
  }
}

fn read_piece(edit sources: [Source], done: Int, edit rng: Rng, edit events: List<Event>) {
  events.clear()
  for number in done..done + piece_size {
    drive = rng.below(disk_count)
    events.push(:request(sources[drive].next_request(drive, edit rng)))

    // The disks take turns, and each one's last turn brings all that it has left.
    turn = number % disk_count
    sources[turn].add_defects(
      turn,
      max(request_count - number - disk_count, 0),
      edit rng,
      edit events,
    )
  }
}

fn digest(location: Location) -> Int { location.cylinder + 3 * location.head + 5 * location.sector }

// Returns a sum of the answers.
fn replay(edit drives: [Drive], events: [Event]) -> Int {
  var sum = 0
  for event in events {
    match event {
      :request(request) => {
        edit drive = drives[request.drive]
        location = drive.disk.locate(request.block) else panic("the block is on the disk")
        block = drive.disk.block_at(request.sector) else -1
        transfer = drive.disk.transfer(drive.arm, request.block, request.count)
        drive.arm = transfer.end
        sum += digest(location)
          + block
          + transfer.seek_ns
          + 3 * transfer.latency_ns
          + 5 * transfer.media_ns
      }
      :defect(drive, location) => {
        if drives[drive].disk.add_defect(location) is :moved(move) {
          sum += move.block + digest(move.to)
        }
      }
    }
  }

  sum
}

fn main() {
  var rng = random.new(1), drives = List<Drive>(), building = 0s
  for _ in 0..disk_count {
    defects = factory_defects(edit rng)
    start = Clock.monotonic()
    drives.push(Drive { disk: Disk(geometry(), defects) })
    building += Clock.monotonic() - start
  }

  var sources = drives.map(drive => Source { block_count: drive.disk.block_count })
  var events = List<Event>(), checksum = 0, replaying = 0s
  for done in 0..request_count by piece_size {
    read_piece(edit sources, done, edit rng, edit events)
    start = Clock.monotonic()
    checksum = checksum *% 31 +% replay(edit drives, events)
    replaying += Clock.monotonic() - start
  }

  Console.print(
    "checksum {checksum}, {drives.sum(drive => drive.disk.free_spare_count())} spares left"
  )
  Log.line("{building.ms()} ms to build the disks, and {replaying.ms()} ms to replay the trace")
}
