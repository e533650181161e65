// Saves the open plate as a picture, in either layout.
import browser
import icons { Icon }
import widgets/menus { Menu, MenuItem }
import widgets/toasts
import ../export/png_file
import ../export/svg_file
import ../layout/formats { Format }
import ../layout/sheet { Sheet }
import ../rules/plate { Plate }
import ./store

pub view ExportMenu(open: Plate) {
  <Menu aria-label="Export" class="primary" disabled={open.bird_ids.is_empty()}>
    view label() {
      <Icon name={icons.download}/><span class="wide-only">"Export"</span>
    }
    for format in Format.all {
      <MenuItem on.click={save_png(open, format)}>"{format.label} picture (PNG)"</MenuItem>
      <MenuItem on.click={save_svg(open, format)}>"{format.label} drawing (SVG)"</MenuItem>
    }
  </Menu>
}

fn laid_out(open: Plate, format: Format) -> Sheet {
  sheet.lay_out(open, store.current.study(open), format)
}

fn file_name(open: Plate, format: Format, extension: Str) -> Text {
  "{open.name().first_bytes(120)} ({format.name}).{extension}"
}

fn save_svg(open: Plate, format: Format) {
  drawing = svg_file.write(laid_out(open, format))
  Files.download(Files.from_bytes(file_name(open, format, "svg"), "image/svg+xml", drawing))
}

action save_png(open: Plate, format: Format) {
  queue if running

  match await png_file.paint(laid_out(open, format), file_name(open, format, "png")) {
    some(file) => Files.download(file)
    none => toasts.show("This browser couldn't make the picture. Try SVG instead.", kind: :error)
  }
}
