// A spell of play, in which 64 players take turns to look around, dig and build.
import terrain { Material, size_x, size_y, size_z, volume }
import ./dice { Dice }
import ./land { Site, air, first_block, stone }
import ./voxels { Voxels }

// The world is 32 by 4 by 32 chunks, and wraps around at its edges.
const chunk_count = 4096
const player_count = 64

type Point { x: Int, y: Int, z: Int }
type Player { at: Point, heading: Point }

inline fn Point.plus(self, x: Int, y: Int, z: Int) -> Point {
  Point { x: @x + x, y: @y + y, z: @z + z }
}

inline fn Point.chunk(self) -> Int { (((@y >> 6) & 3) << 10) | (@z & 992) | ((@x >> 5) & 31) }

inline fn anywhere(bits: Int) -> Point {
  Point { x: bits & 1023, y: (bits >> 10) & 255, z: (bits >> 20) & 1023 }
}

inline fn Point.nearby(self, bits: Int) -> Point {
  @plus((bits & 15) - 8, ((bits >> 4) & 15) - 8, ((bits >> 8) & 15) - 8)
}

pub type Game<V: Voxels> {
  pub readonly chunks: List<V>,
  pub readonly checksum: u64 = 0,  // Of every answer that the chunks have given.
  dice: Dice = Dice.new(2027),
}

pub fn Game.new() -> Game<V> {
  Game {
    chunks: List.filled_by(chunk_count, number => V.on_site(Site.new(number, number >= 3072))),
  }
}

// Each turn has 200 reads and 50 edits. One in ten fills a box, and one in a hundred meshes a
// chunk.
pub fn Game.play(edit self, turns: Int) {
  var players = List.filled_by(player_count, _ => {
    Player { at: anywhere(@dice.bits()), heading: Point { x: 1, y: 0, z: 0 } }
  })

  var voxels = Box.of([air; volume])
  for turn in 0..turns {
    edit player = players[turn % player_count]
    if @dice.between(0, 1) == 0 { @walk(edit player) }
    @note(@read_neighbours(player.at))
    @note(@cast_rays(player.at))
    @note(@read_anywhere())
    @note(match @dice.between(0, 2) {
      0 => @tunnel(player)
      1 => @build(player.at)
      else => @place_and_mine(player.at)
    })

    @note(@edit_anywhere())
    someone = players[@dice.between(0, player_count - 1)]
    if turn % 10 == 0 { @fill_near(someone.at) }
    if turn % 100 == 0 {
      @chunks[someone.at.chunk()].copy_to(edit voxels.value)
      @note(Int(voxels.value[@dice.between(0, volume - 1)]))
    }
  }
}

// Adds every voxel and every count to the checksum.
pub fn Game.audit(edit self) {
  var voxels = Box.of([air; volume])
  for number in 0..chunk_count {
    @chunks[number].copy_to(edit voxels.value)
    for material in voxels.value { @note(material) }
    @leave(number)
  }
}

inline fn Game.note(edit self, answer: Int) {
  @checksum = (@checksum +% u64(answer)) *% 0x100_0000_01b3
}

inline fn Game.get(self, at: Point) -> Int {
  @chunks[at.chunk()].look(at.x & 31, at.y & 63, at.z & 31)
}

inline fn Game.set(edit self, at: Point, material: Material) -> Int {
  @chunks[at.chunk()].put(at.x & 31, at.y & 63, at.z & 31, material)
}

fn Game.walk(edit self, edit player: Player) {
  if @dice.between(0, 31) == 0 {
    (x, y, z) =
      [(1, 0, 0), (-1, 0, 0), (0, 1, 0), (0, -1, 0), (0, 0, 1), (0, 0, -1)][@dice.between(0, 5)]
    player.heading = Point { x, y, z }
  }

  from = player.at.chunk()
  player.at = player.at.plus(player.heading.x, player.heading.y, player.heading.z)
  if player.at.chunk() != from { @leave(from) }
}

fn Game.leave(edit self, number: Int) {
  var total = 0
  for material, count in @chunks[number].leave() { total += (Int(material) + 1) * count * count }
  @note(total)
}

fn Game.read_neighbours(edit self, centre: Point) -> Int {
  var total = 0
  for _ in 0..16 {
    at = centre.nearby(@dice.bits())
    total += @get(at) + @get(at.plus(1, 0, 0)) + @get(at.plus(-1, 0, 0))
    total += @get(at.plus(0, 1, 0)) + @get(at.plus(0, -1, 0))
    total += @get(at.plus(0, 0, 1)) + @get(at.plus(0, 0, -1))
  }

  total
}

// A ray's direction is in 256ths of a voxel.
fn Game.cast_rays(edit self, eye: Point) -> Int {
  var total = 0
  for _ in 0..4 {
    bits = @dice.bits()
    (x, y, z) = ((bits & 511) - 256, ((bits >> 9) & 511) - 256, ((bits >> 18) & 511) - 256)
    for step in 1..=17 {
      total += @get(eye.plus((x * step) >> 8, (y * step) >> 8, (z * step) >> 8))
    }
  }

  total
}

fn Game.read_anywhere(edit self) -> Int {
  var total = 0
  for _ in 0..20 { total += @get(anywhere(@dice.bits())) }
  total
}

// Digs three voxels wide, three high and five ahead.
fn Game.tunnel(edit self, player: Player) -> Int {
  Point { x, y, z } = player.heading
  var total = 0
  for ahead in 0..5 {
    face = player.at.plus(x * ahead, y * ahead, z * ahead)
    for a in -1..=1 {
      for b in -1..=1 {
        total += @set(face.plus(y * a + z * b, z * a + x * b, x * a + y * b), air)
      }
    }
  }

  total
}

// Builds a wall nine long and five high, of two of the six blocks that are the fashion there.
fn Game.build(edit self, centre: Point) -> Int {
  corner = centre.nearby(@dice.bits())
  block = first_block + centre.chunk() % 200 + @dice.between(0, 4)
  var total = 0
  for y in 0..5 {
    for x in 0..9 { total += @set(corner.plus(x, y, 0), u32(block + y / 4)) }
  }

  total
}

// Places a block and mines it again, in 22 places, and then clears the player's own voxel.
fn Game.place_and_mine(edit self, centre: Point) -> Int {
  block = u32(first_block + @dice.between(0, 299))
  var total = 0
  for _ in 0..22 {
    at = centre.nearby(@dice.bits())
    total += @set(at, block)
    total += @set(at, air)
  }

  total + @set(centre, air)
}

fn Game.edit_anywhere(edit self) -> Int {
  var total = 0
  for _ in 0..5 {
    bits = @dice.bits()
    is_rare = (bits >> 40) & 1023 == 0
    material = if is_rare { first_block + ((bits >> 32) & 255) } else { (bits >> 32) & 1 }
    total += @set(anywhere(bits), u32(material))
  }

  total
}

fn Game.fill_near(edit self, centre: Point) {
  material = [air, air, stone, u32(first_block + centre.chunk() % 200)][@dice.between(0, 3)]
  if @dice.between(1, 200) == 1 {
    @chunks[centre.chunk()].fill((0, 0, 0), (size_x - 1, size_y - 1, size_z - 1), material)
    return
  }

  (wide, high, deep) = (@dice.between(3, 16), @dice.between(3, 16), @dice.between(3, 16))
  at = centre.nearby(@dice.bits())
  (x, y, z) =
    (min(at.x & 31, size_x - wide), min(at.y & 63, size_y - high), min(at.z & 31, size_z - deep))
  @chunks[at.chunk()].fill((x, y, z), (x + wide - 1, y + high - 1, z + deep - 1), material)
}
