import ./plain { any_scene }
import ./shapes { views_of }

test "a tile's summary is the same from its cells as from its patches" (seed: u64) {
  scene = any_scene(seed)
  rated = views_of(scene.scans, scene.voxel)[0].picture
  relief = Relief.new(rated, each(4, 8, 16))
  for side in [2, 4, 8, 16, 64] {
    for row in 0..rated.height by side {
      for column in 0..rated.width by side {
        tile = Tile { column, row, side }
        expect relief.summarize(rated, tile) == summarize_patches(rated, tile)
      }
    }
  }
}
