import ./samples { stacked }

test "a new slice may be cropped from several old ones" {
  manifest = Manifest(Strip(stacked([50, 10, 40])), stacked([30, 70]))
  expect manifest.slices[0].crops == [Crop { old_slice: 0, source_y: 0, target_y: 0, height: 30 }]
  expect manifest.slices[1].crops == [
    Crop { old_slice: 0, source_y: 30, target_y: 0, height: 20 },
    Crop { old_slice: 1, source_y: 0, target_y: 20, height: 10 },
    Crop { old_slice: 2, source_y: 0, target_y: 30, height: 40 },
  ]
}

type RowKind = plain | old_cut | new_cut | both_cuts

// Cuts up a picture in which each row holds its own number. `kinds` describes all but the first.
fn cut_up(kinds: [RowKind], cut_at: RowKind) -> List<List<Int>> {
  var images: List<List<Int>> = [[0]]
  for i, kind in kinds {
    if kind == cut_at or kind == :both_cuts { images.push([]) }
    images[images.size - 1].push(i + 1)
  }

  images
}

test "following the crops rebuilds the picture, with each comment on its row" (
  kinds: List<RowKind>,
) {
  (old_images, wanted) = (cut_up(kinds, :old_cut), cut_up(kinds, :new_cut))
  var comments = List<Comment>()
  for slice, image in old_images {
    for y, row in image {
      comments.push(Comment { id: "{row}", slice, x: u32(row), y })
    }
  }

  strip = Strip(stacked(old_images.map(image => Height(image.size))), comments: comments)
  manifest = Manifest(strip, stacked(wanted.map(image => Height(image.size))))

  painted = manifest.slices.map(slice => {
    var image = List.filled(slice.height, -1)
    for crop in slice.crops {
      for y in 0..crop.height {
        expect image[crop.target_y + y] == -1
        image[crop.target_y + y] = old_images[crop.old_slice][crop.source_y + y]
      }
    }

    image
  })

  expect painted == wanted

  expect manifest.comments.size == comments.size
  for row, moved in manifest.comments {
    expect moved.id == "{row}" and moved.x == row and painted[moved.slice][moved.y] == row
  }
}
