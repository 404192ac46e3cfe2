// Reads a booth file, which has a line for each flash, spare, camera and jump. README.md has the
// format.
import ./hardware { Camera, DeviceTime, Flash }
import ./units

// A year, which leaves an Int plenty of room for the waits that are added to it.
type DueTime = Int where 0 <= it <= 365 * 24 * 3_600_000_000

// `due` counts from when the test flashes are over.
pub data Jump { name: Text, due: DueTime }

// The flashes and their spares are in the file's order, the cameras in order around the ring, and
// the jumps in order of time.
pub data Booth { flashes: List<Flash>, cameras: List<Camera>, jumps: List<Jump> }

pub data Mistake { line_number: Int, message: Text }

// A jump's name goes into a file's name.
const name_bytes = ascii_set_where(c => c is 'a'..='z' | 'A'..='Z' | '0'..='9' | '-' | '_')

pub fn is_name(word: Str) -> Bool {
  not word.is_empty() and word.skip(0, name_bytes) == word.size
}

// Some editors begin a file with this.
const byte_order_mark = "\u{feff}"

// The words of a line, up to any comment.
pub spec fn words_of(line: [u8]) -> [[u8]] { line.cut('#').0.word_list() }

pub spec fn is_camera_line(line: [u8]) -> Bool {
  words_of(line).size > 0 and words_of(line)[0] == "camera"
}

// Whether nothing follows a CR but more of them. An editor may show what does as another line.
pub spec fn looks_like_one_line(line: [u8]) -> Bool {
  every i in 0..line.size, j in i..line.size {
    if line[i] == '\r' { line[j] == '\r' }
  }
}

// Whether one of the words is KEY=VALUE.
pub spec fn has_setting(words: [[u8]], key: [u8], value: [u8]) -> Bool {
  any word in words { word.cut('=').0 == key and word.cut('=').1 == some(value) }
}

pub spec fn has_key(words: [[u8]], key: [u8]) -> Bool {
  any word in words { word.cut('=').0 == key }
}

// Whether the camera has the name, the flash and any fallback that this line gives it.
pub spec fn is_camera_of(line: [u8], camera: Camera, flashes: [Flash]) -> Bool {
  words = words_of(line)
  words.size >= 2
    and words[1] == camera.name
    and camera.flash < flashes.size
    and has_setting(words[2..], "flash", flashes[camera.flash].name)
    and if camera.fallback is some(other) {
      other < flashes.size and has_setting(words[2..], "fallback", flashes[other].name)
    } else {
      not has_key(words[2..], "fallback")
    }
}

// Whether each spare is for an earlier flash, and neither a spare nor a camera names a spare.
pub spec fn Booth.names_only_flashes(self) -> Bool {
  every i, spare in @flashes {
    if spare.spare_for is some(flash) { flash < i and @flashes[flash].spare_for is none }
  }
    and every camera in @cameras {
      camera.flash < @flashes.size
        and @flashes[camera.flash].spare_for is none
        and if camera.fallback is some(other) {
          other < @flashes.size and @flashes[other].spare_for is none
        }
    }
}

// Whether no camera has its own flash for a fallback.
pub spec fn Booth.falls_back_on_other_flashes(self) -> Bool {
  every camera in @cameras { camera.fallback != camera.flash }
}

// A line's settings, which are removed as they're read, so that any left over are unknown.
type Settings { line_number: Int, unread: Map<Text, Text> }

fn Settings.parse(line_number: Int, words: [Str]) -> Settings {
  claim if succeeds {
    every key, value in result.unread { has_setting(words, key, value) }
  }

  claim if succeeds {
    every word in words { result.unread.has(word.cut('=').0) }
  }

  var settings = Settings { line_number, unread: Map() }
  for word in words {
    (key, some(value)) =
      word.cut('=') else fail settings.mistake("expected KEY=VALUE, but found {word}")
    if settings.unread.has(key) { fail settings.mistake("{key} is given twice") }
    settings.unread[key] = value
  }

  settings
}

fn Settings.mistake(self, message: Str) -> Mistake {
  Mistake { line_number: @line_number, message }
}

fn Settings.text(edit self, key: Str) -> Text {
  @unread.swap_remove(key) else fail @mistake("{key} is missing")
}

fn Settings.time(edit self, key: Str) -> Int {
  text = @text(key)
  units.parse_time(text)
    else fail @mistake("{key} has to be a time in whole microseconds, such as 80us, 1.5ms or 3s")
}

fn Settings.device_time(edit self, key: Str, least: Int = 0) -> DeviceTime {
  time = @time(key)
  if DeviceTime.of(time) is some(valid) and valid >= least { return valid }
  fail @mistake("{key} has to be from {least}us to 3600s")
}

// Returns the position of the flash that a setting names, which can't be a spare.
fn Settings.flash(edit self, key: Str, flashes: [Flash], indexes: Map<Text, Size>) -> Size {
  name = @text(key)
  index = indexes.get(name) else fail @mistake("no flash named {name} comes before this line")
  if flashes[index].spare_for is not none { fail @mistake("{name} is a spare, not a flash") }
  index
}

fn read_flash(name: Str, edit settings: Settings, spare_for: Size?) -> Flash {
  Flash(
    name,
    delay: settings.device_time("delay"),
    jitter: settings.device_time("jitter"),
    duration: settings.device_time("duration", least: 1),
    recharge: settings.device_time("recharge"),
    spare_for: spare_for,
  )
}

fn read_camera(
  name: Str,
  edit settings: Settings,
  flashes: [Flash],
  flash_indexes: Map<Text, Size>,
) -> Camera {
  claim if succeeds {
    result.name == name
      and (old settings).unread.get("flash") is some(flash_name)
      and flash_indexes.get(flash_name) == result.flash
      and if result.fallback is some(other) {
        (old settings).unread.get("fallback") is some(other_name)
          and flash_indexes.get(other_name) == other
      } else {
        not (old settings).unread.has("fallback")
      }
  }

  angle_text = settings.text("angle")
  angle = units.parse_degrees(angle_text)
    else fail settings.mistake("angle has to be from 0 to 359.999 degrees")
  flash = settings.flash("flash", flashes, flash_indexes)
  fallback = if settings.unread.has("fallback") {
    some(settings.flash("fallback", flashes, flash_indexes))
  } else {
    none
  }

  if fallback == flash {
    fail settings.mistake("fallback can't be the camera's own flash")
  }

  Camera(
    name,
    angle,
    flash,
    delay: settings.device_time("delay"),
    jitter: settings.device_time("jitter"),
    readout: settings.device_time("readout"),
    exposure: settings.device_time("exposure", least: 1),
    fallback: fallback,
  )
}

fn read_jump(name: Str, edit settings: Settings) -> Jump {
  time = settings.time("at")
  due = DueTime.of(time) else fail settings.mistake("at has to be from 0s to a year")
  Jump { name, due }
}

// What a line says, before its kind and its settings are checked.
type Entry { kind: Str, name: Str, settings: Settings }

fn refuse_stray_cr(line_number: Int, line: Str) {
  claim if succeeds { looks_like_one_line(line) }

  if line.trim_end_chars("\r").has('\r') {
    message = "a CR can only be at the end of a line, and lines have to end with LF"
    fail Mistake { line_number, message }
  }
}

// Returns none if the line is blank, apart from any comment.
fn Entry.parse(line_number: Int, line: Str) -> Entry? {
  words = line.cut('#').0.words().list()
  if words.is_empty() { return none }
  if words.size < 2 or not is_name(words[1]) {
    fail Mistake { line_number, message: "the second word has to be a name, of A-Z a-z 0-9 - _" }
  }

  Entry { kind: words[0], name: words[1], settings: Settings.parse(line_number, words[2..]) }
}

// The booth so far, and the names that are taken. Flashes and spares share `flash_indexes`.
type Draft { booth: Booth, flash_indexes: Map<Text, Size>, camera_names: Set<Text> }

fn Draft.add(edit self, take entry: Entry) {
  var settings = take entry.settings
  match entry.kind {
    "flash" => @add_flash(entry.name, edit settings)
    "spare" => @add_spare(entry.name, edit settings)
    "camera" => @add_camera(entry.name, edit settings)
    "jump" => @booth.jumps.push(read_jump(entry.name, edit settings))
    else => fail settings.mistake("a line has to start with flash, spare, camera or jump")
  }

  for key, _ in settings.unread { fail settings.mistake("a {entry.kind} has no setting {key}") }
}

fn Draft.add_flash(edit self, name: Str, edit settings: Settings) {
  if @flash_indexes.get(name) is some(other) {
    kinds = if @booth.flashes[other].spare_for is none { "flashes" } else { "flashes or spares" }
    fail settings.mistake("two {kinds} are named {name}")
  }

  @push_flash(read_flash(name, edit settings, spare_for: none))
}

fn Draft.add_spare(edit self, name: Str, edit settings: Settings) {
  if @flash_indexes.has(name) {
    fail settings.mistake("two flashes or spares are named {name}")
  }

  flash = settings.flash("for", @booth.flashes, @flash_indexes)
  @push_flash(read_flash(name, edit settings, spare_for: flash))
}

fn Draft.push_flash(edit self, take flash: Flash) {
  @flash_indexes[flash.name] = @booth.flashes.size
  @booth.flashes.push(flash)
}

fn Draft.add_camera(edit self, name: Str, edit settings: Settings) {
  if not @camera_names.add(name) { fail settings.mistake("two cameras are named {name}") }
  @booth.cameras.push(read_camera(name, edit settings, @booth.flashes, @flash_indexes))
}

// Returns everything in the file's order.
fn read_lines(lines: [Str]) -> Booth fails Mistake {
  claim if succeeds {
    result.names_only_flashes() and result.falls_back_on_other_flashes()
  }

  claim if succeeds {
    every line in lines { looks_like_one_line(line) }
  }

  claim if succeeds {
    listed = lines.filter(line => is_camera_line(line))
    result.cameras.size == listed.size
      and every i, line in listed { is_camera_of(line, result.cameras[i], result.flashes) }
  }

  booth = Booth { flashes: [], cameras: [], jumps: [] }
  var draft = Draft { booth, flash_indexes: Map(), camera_names: Set() }
  for index, line in lines {
    spec listed = lines[..index].filter(done => is_camera_line(done))

    invariant draft.booth.cameras.size == listed.size
    invariant every i, done in listed {
      is_camera_of(done, draft.booth.cameras[i], draft.booth.flashes)
    }

    invariant every flash_name, i in draft.flash_indexes {
      i < draft.booth.flashes.size and draft.booth.flashes[i].name == flash_name
    }

    line_number = index + 1
    refuse_stray_cr(line_number, line)
    entry = Entry.parse(line_number, line) else continue
    draft.add(entry)
  }

  draft.booth
}

pub fn parse(text: Str) -> Booth fails Mistake {
  claim if succeeds {
    result.names_only_flashes() and result.falls_back_on_other_flashes()
  }

  claim if succeeds {
    every i in 1..result.cameras.size { result.cameras[i - 1].angle <= result.cameras[i].angle }
  }

  claim if succeeds {
    every i in 1..result.jumps.size { result.jumps[i - 1].due <= result.jumps[i].due }
  }

  claim if succeeds {
    every line in text.trim_prefix(byte_order_mark).lines() { looks_like_one_line(line) }
  }

  // Sorting loses nothing, and leaves ties in the file's order.
  claim if succeeds and read_lines(text.trim_prefix(byte_order_mark).lines()) returns unsorted {
    keeps_ties(result.cameras, unsorted.cameras, (a, b) => a.angle < b.angle)
      and keeps_ties(result.jumps, unsorted.jumps, (a, b) => a.due < b.due)
  }

  // No camera is lost or made up, and each has the flashes that its line names.
  claim if succeeds {
    listed = text.trim_prefix(byte_order_mark).lines().filter(line => is_camera_line(line))
    result.cameras.size == listed.size
      and every line in listed {
        any camera in result.cameras { is_camera_of(line, camera, result.flashes) }
      }
      and every camera in result.cameras {
        any line in listed { is_camera_of(line, camera, result.flashes) }
      }
  }

  var booth = read_lines(text.trim_prefix(byte_order_mark).lines())
  booth.cameras.sort_by(camera => camera.angle)
  booth.jumps.sort_by(jump => jump.due)
  booth
}
