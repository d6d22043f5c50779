// Saving the sky as a picture.
import browser
import icons { Icon }
import widgets/toasts
import ./guide { recolor_as_guide }
import ./show

pub view PictureButton() {
  <button
    class="ghost icon"
    aria-label="Save a picture"
    data-tip="Save a picture"
    on.click={await save_picture()}
  >
    <Icon name={icons.camera}/>
  </button>
}

fn save_picture() {
  name = "Terns over {show.place.title}.png"
  if await photograph() is some(png) {
    Files.download(Files.from_bytes(name, "image/png", png))
  } else {
    toasts.show("This browser wouldn't make a picture.", kind: :error)
  }
}

// The canvases as one PNG, without the controls or any sign of what's selected.
fn photograph() -> List<u8>? {
  birds = document.element("canvas#birds")
  picture = OffscreenCanvas(birds.width, birds.height)
  pen = try picture.get_context("2d")
  pen.draw_image(document.element("canvas#selected"), 0, 0)
  recolor_as_guide(pen)
  pen.draw_image(birds, 0, 0)
  pen.global_composite_operation = :destination_over
  pen.draw_image(document.element("canvas#scenery"), 0, 0)
  png = await picture.convert_to_blob() catch _ { return none }
  (await png.array_buffer() catch _ { return none }).list()
}
