import cli
import io
import system
import ./crosswalk { Crosswalk }
import ./findings
import ./hiding
import ./parse
import ./picture
import ./view { View }

// Draws how a book record feeds each store's form, as one SVG for each store.
data Options {
  file: cli.File,
  out: cli.File?,  // save the pictures in this folder and list the flags, instead of printing one
  store: List<Text>,  // draw only this store
  no_fold: Bool,  // draw every field, with no bands
  used_only: Bool,  // hide the rows that the store doesn't use, unless they're flagged
}

Options is cli.Cli {
  file as "FILE", out as "-o --out FOLDER", store as "-s --store NAME"
}

// The ways that a run can fail. Each one holds the message for the user.
type Failure = mistake(Text) | cannot_start(Text) | write_failed(Text)

// Nothing is saved or printed until the whole file has been read without a mistake.
claim before io.make_folders(_) { parse.crosswalks returned _ }
claim before io.save(_, _) { parse.crosswalks returned _ }
claim before io.write_stdout(_) { parse.crosswalks returned _ }
claim never uses files except [io.read_text, io.is_same_file, io.make_folders, io.save]

fn run(options: Options) {
  // Nothing is drawn until the whole file has been read without a mistake.
  claim before picture.svg(_, _) { parse.crosswalks returned _ }

  // Nothing is saved over the input.
  claim before io.save(path, _) { io.is_same_file(path, options.file.path()) returned false }

  text = io.read_text(options.file.path()) catch e { fail Failure.cannot_start("{e}") }
  all = parse.crosswalks(text) catch mistake {
    fail Failure.mistake("line {mistake.line}: {mistake.message}")
  }

  stores = if options.store.is_empty() { all } else { chosen(all, options.store) }
  if options.out is some(folder) {
    save(stores, folder.path(), options) catch io.Error(e) { fail Failure.write_failed("{e}") }
    return
  }

  [store] = stores
    else fail Failure.cannot_start("give --out FOLDER, or choose a --store from {titles(stores)}")

  io.write_stdout(picture.svg(store, view_of(store, options))) catch e {
    fail Failure.write_failed("{e}")
  }
}

// A store goes by its name or its picture's.
spec fn goes_by(store: Crosswalk, name: Str) -> Bool {
  crosswalk.store_key(store.form.title) == crosswalk.store_key(name)
}

fn chosen(stores: [Crosswalk], names: [Text]) -> List<Crosswalk> {
  // No name is passed over, and no other store is drawn.
  claim succeeds == every name in names {
    any store in stores { goes_by(store, name) }
  }

  claim if succeeds {
    result == stores.filter(store => any name in names { goes_by(store, name) })
  }

  known = Set.of(stores.map(store => crosswalk.store_key(store.form.title)))
  if names.first_where(name => not known.has(crosswalk.store_key(name))) is some(unknown) {
    fail Failure.cannot_start("there's no store `{unknown}` among {titles(stores)}")
  }

  wanted = Set.of(names.map(name => crosswalk.store_key(name)))
  prove every store in stores {
    wanted.has(crosswalk.store_key(store.form.title)) == any name in names { goes_by(store, name) }
  }

  proof filter_same(
    stores,
    store => wanted.has(crosswalk.store_key(store.form.title)),
    store => any name in names { goes_by(store, name) },
  )
  stores.filter(store => wanted.has(crosswalk.store_key(store.form.title)))
}

fn titles(stores: [Crosswalk]) -> Text { stores.map(store => copy store.form.title).join(", ") }

fn view_of(store: Crosswalk, options: Options) -> View {
  whole = view.of(store, not options.no_fold)
  if options.used_only { hiding.used_only(store, whole) } else { whole }
}

fn save(stores: [Crosswalk], folder: Path, options: Options) {
  claim before io.save(path, _) { io.is_same_file(path, options.file.path()) returned false }

  io.make_folders(folder)
  for store in stores {
    if io.is_same_file(picture_path(folder, store), options.file.path()) {
      fail Failure.cannot_start("the picture of {store.form.title} would overwrite the input")
    }
  }

  var report = ""
  for store in stores {
    // The loop above has tried this path.
    prove io.is_same_file(picture_path(folder, store), options.file.path()) returned false

    view = view_of(store, options)
    io.save(picture_path(folder, store), picture.svg(store, view))
    report.add(findings.report(store, view))
  }

  // The list comes last, so that a reader who stops early, as `head` does, costs no pictures.
  io.write_stdout(report)
}

fn picture_path(folder: Path, store: Crosswalk) -> Path {
  "{folder}/{crosswalk.slug(store.form.title)}.svg"
}

// Prints the message on standard error, with any control characters escaped, and returns the code.
fn report_error(exit_code: u8, message: Str) -> u8 {
  io.report(exit_code, "crosswalk: {system.unquoted_line(message)}")
}

fn main() -> u8 {
  claim never uses files except [run]

  options = cli.read<Options>("crosswalk") catch e { return cli.report(e) }
  run(options) catch failure {
    return match failure {
      :mistake(message) => report_error(1, message)
      :cannot_start(message) => report_error(2, message)
      :write_failed(message) => report_error(3, message)
    }
  }

  0
}
