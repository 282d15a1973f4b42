// A surface that's to be tried: its name, and its design as the options have it.
import unicode
import ./design_file
import ./framing
import ./options { Options }
import ./surface { Design }

// Something is wrong with a design, with how it's named, or with how it's to be framed.
pub data BadInput { message: Text }

pub data Trial { name: Text, design: Design }

// `text` is what's in the file, and `earlier` are the trials before it on the command line.
pub fn Trial.of(file: Str, text: Str, options: Options, earlier: [Trial]) -> Trial {
  var design = design_file.parse(text) catch mistake {
    place = if mistake.line_number is some(number) { ":{number}" } else { "" }
    fail BadInput { message: "{file}{place}: {mistake.problem.message}" }
  }

  if options.slope is some(slope) { design.slope = slope }
  check_framing(options, file, design)

  // Some disks ignore case, and one surface's results would overwrite the other's.
  name = surface_name(file)
  if earlier.any(other => unicode.name_key(other.name) == unicode.name_key(name)) {
    fail BadInput { message: "two designs are both named {name}" }
  }

  Trial { name, design }
}

// A surface is named after its file, without the folder or a final .txt.
fn surface_name(file: Str) -> Text {
  (whole, after_slash) = file.cut_last('/')
  name = after_slash else whole
  (stem, some(extension)) = name.cut_last('.') else return name
  is_dropped = extension.equals_no_case_ascii("txt") and not stem.trim_chars(".").is_empty()
  if is_dropped { stem } else { name }
}

fn check_framing(options: Options, file: Str, design: Design) {
  (width, height) = framing.picture_size(design)
  picture = "the picture of {file}, which is {F64(width) / 1e6} by {F64(height) / 1e6} mm"
  if options.view is some(view) and not view.fits(design) {
    fail BadInput { message: "--view is larger than {picture}" }
  }

  if options.at is some(at) and not at.is_in_picture(design) {
    fail BadInput { message: "--at is outside {picture}" }
  }
}
