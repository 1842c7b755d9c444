// Choosing a photo, and sending it.
import browser
import calls
import icons { Icon }
import uploads
import ../../src/browsing { ShownItem }
import ../../src/photos

const longest_side = 1280

// For an item that hasn't been listed yet. The photo is set at once, since the form may be sent
// before it has been read, and is taken back if it can't be.
pub view PhotoChooser(edit photo: File?) {
  action choose(files: List<File>) {
    restart if running

    file = files.first() else return
    previous = copy @photo
    @photo = file
    _ = await shrink(file) catch error {
      @photo = previous
      fail error
    }
  }

  <uploads.DropZone class="empty" on.files={choose(value)}>
    if @photo is some(file) { <img file={file} alt="The photo that you chose"/> }
    <PhotoButton has_photo={@photo is not none} on.files={choose(value)}/>
  </uploads.DropZone>
}

// For an item that's listed.
pub view PhotoTools(item: ShownItem, may_edit: Bool) {
  fn choose(files: List<File>) { send_photo(item.offer.id, files.first() else return) }

  <div class="row">
    if may_edit {
      <PhotoButton has_photo={item.offer.photo_version is not none} on.files={choose(value)}/>
    }
    if item.offer.photo_version is not none {
      <button class="ghost" on.click={await Server.photos.remove(item.offer.id)}>
        "Remove photo"
      </button>
    }
  </div>
  <uploads.UploadList/>
}

view PhotoButton(has_photo: Bool, on.files: List<File>) {
  <uploads.FileButton accept="image/*" multiple={false} on.files={on.files(value)}>
    <Icon name={icons.camera}/>
    if has_photo { "Change photo" } else { "Add a photo" }
  </uploads.FileButton>
}

// This isn't in a view, so it carries on while the seller lists their next item.
pub action send_photo(item_id: Text, original: File) {
  queue if running

  photo = await shrink(original)
  _ = await uploads.send(photo, () => await Server.photos.set(item_id, photo))
}

// Redrawing a photo also drops the place where it was taken, which would give away the address.
fn shrink(file: File) -> File {
  unreadable = calls.invalid("That file can't be read as a picture. Try a JPEG or a PNG.")
  bytes = await Files.read_bytes(file) else fail unreadable
  jpeg = await small_jpeg(bytes) catch _ { fail unreadable }
  Files.from_bytes("photo.jpg", "image/jpeg", jpeg)
}

fn small_jpeg(picture: [u8]) -> List<u8> {
  bitmap = await window.create_image_bitmap(Blob([Uint8Array(picture)]))
  longest = max(longest_side, max(bitmap.width, bitmap.height))
  width = max(1, bitmap.width * longest_side / longest)
  height = max(1, bitmap.height * longest_side / longest)
  canvas = OffscreenCanvas(width, height)
  pen = canvas.get_context("2d") else panic("a new canvas has a 2D context")

  // What's transparent would be black in a JPEG.
  pen.fill_style = "white"
  pen.fill_rect(0, 0, width, height)
  pen.image_smoothing_quality = :high
  pen.draw_image(bitmap, 0, 0, width, height)
  blob = await canvas.convert_to_blob(type: "image/jpeg", quality: 0.85)
  (await blob.array_buffer()).list()
}
