import ./testing/scans { picture_of }
import ./testing/scenes { any_scene }

test "a tile's summary is the same from its cells as from its patches" (seed: u64) {
  scene = any_scene(seed)
  rated = picture_of(scene.scans[0], scene.voxel)
  relief = Relief.new(rated, each(4, 8, 16))
  for side in [2, 4, 8, 16, 64] {
    for row in 0..rated.height by side {
      for column in 0..rated.width by side {
        tile = Tile { column, row, side }
        expect relief.summarize(rated, tile) == summarize_patches(rated, tile)
      }
    }
  }
}

test "without ratings, a summary takes in at least as much, and a patch's is the same" (seed: u64) {
  scene = any_scene(seed)
  rated = picture_of(scene.scans[0], scene.voxel)
  unrated = Picture { ..rated, facings: [] }
  relief = Relief.new(unrated, each(4, 16))
  for side in [1, 4, 16] {
    for row in 0..rated.height by side {
      for column in 0..rated.width by side {
        tile = Tile { column, row, side }
        (found, exact) = (relief.summarize(unrated, tile), summarize_patches(rated, tile))
        expect found.plus(exact) == found
        if side == 1 { expect found == exact }
      }
    }
  }
}
