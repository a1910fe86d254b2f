// What each chunk of the benchmark's world is generated with.
import terrain { Material, X, Y, Z, size_x, size_y, size_z }
import ./dice { Dice }

pub const air: Material = 0
pub const stone: Material = 1
pub const first_block = 100  // Building blocks are numbered from here.

const rocks: List<Material> = [stone, 2, 3, 12, 13, 24]
const ores: List<Material> = [14, 15, 16, 21, 56, 73, 82, 97]

pub type Site = uniform(Material) | ground(Ground) | town(Town)

// A quarter are uniform, one in twenty is built up, and eight in 4,096 have thousands of materials.
pub fn Site.new(number: Int, is_at_surface: Bool) -> Site {
  var dice = Dice.new(number)
  kind = dice.between(1, 20)
  ground = Ground.new(edit dice, is_at_surface)
  if number % 512 == 77 {
    return :town(Town { ground, blocks: dice.between(1500, 6000) })
  }

  match kind {
    1..=5 => :uniform(if is_at_surface { air } else { stone })
    6 => :town(Town { ground, blocks: dice.between(27, 284) })
    else => :ground(ground)
  }
}

pub fn Site.material_at(self, x: X, y: Y, z: Z) -> Material {
  match self {
    :uniform(material) => material
    :ground(ground) => ground.material_at(x, y, z)
    :town(town) => town.material_at(x, y, z)
  }
}

// Rolling layers of rock, with caves and ore, in 3 to 16 materials.
pub type Ground {
  layers: [Material; 256],
  lifts: [u8; size_x * size_z],  // How far the layers are shifted in each column.
  // For each cube of two voxels a side, 0 for rock, or its place in `fillings`.
  pockets: [u8; 8192],
  fillings: [Material; 256],
}

fn Ground.new(edit dice: Dice, is_at_surface: Bool) -> Ground {
  rock_kinds = dice.between(1, rocks.size)
  ore_kinds = dice.between(1, ores.size)
  var ground = Ground {
    layers: [air; 256],
    lifts: [0; 1024],
    pockets: [0; 8192],
    fillings: [air; 256],
  }

  for height in 0..if is_at_surface { 48 } else { size_y + 8 } {
    ground.layers[height] = rocks[height / 7 % rock_kinds]
  }

  phase = dice.between(0, 63)
  for at in 0..size_x * size_z {
    ground.lifts[at] = u8(((at % size_x + at / size_x / 2 + phase) % 48 - 24).abs() / 4)
  }

  ground.fillings[2..2 + ore_kinds].copy_from(ores[..ore_kinds])
  rock_cubes = if is_at_surface { 5120 } else { 8192 }
  for _ in 0..rock_cubes / 20 {
    ground.pockets[dice.between(0, rock_cubes - 1)] = u8(dice.between(2, ore_kinds + 1))
  }

  // A cave wanders from cube to cube.
  var cube = dice.between(0, rock_cubes - 1)
  for _ in 0..1000 {
    ground.pockets[cube] = 1
    cube = (cube + [1, -1, 16, -16, 256, -256][dice.between(0, 5)]) & 8191
  }

  ground
}

pub inline fn Ground.material_at(self, x: X, y: Y, z: Z) -> Material {
  pocket = @pockets[(y / 2 * 16 + z / 2) * 16 + x / 2]
  (rock, filling) = (@layers[y + @lifts[z * size_x + x]], @fillings[pocket])
  if pocket == 0 { rock } else { filling }
}

// Ground with storeys of rooms on it, whose floors and walls are of many kinds of block.
pub type Town { ground: Ground, blocks: Int }

pub inline fn Town.material_at(self, x: X, y: Y, z: Z) -> Material {
  if y < 24 { return @ground.material_at(x, y, z) }
  if y % 4 != 0 and x % 8 != 0 and z % 8 != 0 { return air }
  var dice = Dice.new((y * size_z + z) * size_x + x)
  u32(first_block + dice.between(0, @blocks - 1))
}
