// Shows a picture's preview, and makes one from the photographer's file.
import browser
import calls
import icons { Icon }
import uploads
import ../../src/previews

// A picture with no preview gets a plain tint, which comes from its title.
pub view Thumbnail(id: Str, title: Str, version: Text?, ...div) {
  <div class="thumbnail" style.background-color="hsl({hue(title)} 25% 50% / .22)" ...>
    if version is some(current) {
      <img src="/previews/{id}?version={current}" alt="" loading="lazy"/>
    } else {
      <Icon name={icons.image}/>
    }
  </div>
}

fn hue(title: Str) -> Int { title.bytes.sum(byte => Int(byte) * 37) % 360 }

pub view PreviewChooser(picture_id: Text, has_preview: Bool) {
  action upload(original: File) {
    queue if running

    _ = await uploads.send(original, () => {
      small = await shrunk(original)
      await Server.previews.set(picture_id, small)
    }, group: picture_id)
  }

  <uploads.FileButton
    accept="image/*"
    multiple={false}
    on.files={for file in value { upload(file) }}
  >
    if has_preview { "Replace the preview" } else { "Add a preview" }
  </uploads.FileButton>
}

const longest_side = 1_000

fn shrunk(original: File) -> File {
  unreadable = calls.invalid("That file can't be read as a picture. Try a JPEG.")
  bytes = (await Files.read_bytes(original)) else fail unreadable
  jpeg = await redrawn(bytes) catch _ { fail unreadable }
  Files.from_bytes("preview.jpg", "image/jpeg", jpeg)
}

fn redrawn(picture: [u8]) -> List<u8> {
  bitmap = await window.create_image_bitmap(Blob([Uint8Array(picture)]))
  longest = max(longest_side, max(bitmap.width, bitmap.height))
  (width, height) = (scaled(bitmap.width, longest), scaled(bitmap.height, longest))
  canvas = OffscreenCanvas(width, height)
  pen = canvas.get_context("2d") else panic("a new canvas has a 2D context")
  pen.image_smoothing_quality = :high
  pen.draw_image(bitmap, 0, 0, width, height)
  jpeg = await canvas.convert_to_blob(quality: 0.85, type: "image/jpeg")
  (await jpeg.array_buffer()).list()
}

fn scaled(side: Int, longest: Int) -> Int {
  require longest >= longest_side

  (side.checked_mul(longest_side) else panic("no bitmap is that large")).ceil_div(longest)
}
