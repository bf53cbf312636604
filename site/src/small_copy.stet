// Makes the small copy of a photograph that lists show.
import browser
import ../../share/catalog { max_small_copy_bytes }

// The first is sharp enough for the catalog's cards, and even noise fits at the last.
const longest_sides: List<Int> = [560, 400, 280, 140]

// Returns none if the browser can't read the photograph.
pub fn small_copy_of(photo: File) -> File? {
  bitmap = await window.create_image_bitmap(photo) catch _ { return none }
  for longest_side in longest_sides {
    jpeg = await shrunk(bitmap, longest_side) catch _ { return none }
    if jpeg.size <= max_small_copy_bytes { return File([jpeg], "small.jpg", type: "image/jpeg") }
  }

  none
}

fn shrunk(bitmap: ImageBitmap, longest_side: Int) -> Blob {
  full_side = max(longest_side, max(bitmap.width, bitmap.height))
  width = (bitmap.width * longest_side).ceil_div(full_side)
  height = (bitmap.height * longest_side).ceil_div(full_side)
  canvas = OffscreenCanvas(width, height)
  pen = canvas.get_context("2d") else panic("a new canvas has a 2D context")

  // A JPEG would show what's transparent as black.
  pen.fill_style = "white"
  pen.fill_rect(0, 0, width, height)
  pen.image_smoothing_quality = :high
  pen.draw_image(bitmap, 0, 0, width, height)
  await canvas.convert_to_blob(type: "image/jpeg", quality: 0.75)
}
