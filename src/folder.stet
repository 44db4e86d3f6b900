// Saves a run's pages in a folder, without losing anything there that can't be made again.
import io
import ./card { is_card }
import ./rig { Rig, keeps_all }
import ./rig_file { read_rig, write_rig }
import ./venue { Venue }

const rig_name = "rig.txt"

pub data Page { file_name: Text, contents: Text }

// A file that the run has read. `role` is what a message calls it.
pub data Input { path: Path, role: Text }

// A file in the folder that mustn't be replaced. `why` is the rest of a sentence about it.
pub data Refusal { path: Text, why: Text }

// Saves the drawings and the rig in place of any earlier ones. A Refusal changes no file.
pub fn save_pages(folder: Path, drawings: [Page], venue: Venue, rig: Rig, inputs: [Input]) {
  // Nothing is removed or replaced until it has been told apart from the venue and RIG.
  claim before io.remove(removed, _) { refuse_inputs(removed, inputs) returned _ }
  claim before io.save(saved, _, _) { refuse_inputs(saved, inputs) returned _ }

  // Nor until the folder's own rig has been checked for kept lamps.
  claim before io.remove(_, _) {
    refuse_losing_kept_lamp(path_in(folder, rig_name)) returned _
  }

  claim before io.save(_, _, _) {
    refuse_losing_kept_lamp(path_in(folder, rig_name)) returned _
  }

  pages = drawings + [Page { file_name: rig_name, contents: write_rig(venue, rig) }]
  io.make_folders(folder)
  _lock = io.lock("{folder}/")  // Cards from two runs could hang one lamp twice.

  old_cards = io.list_names(folder).filter(name => is_old_card(folder, name))
  replaced = old_cards + pages.map(page => page.file_name)
  for at, name in replaced {
    invariant every passed in replaced[..at] {
      refuse_inputs(path_in(folder, passed), inputs) returned _
    }

    refuse_inputs(path_in(folder, name), inputs)
  }

  refuse_losing_kept_lamp(path_in(folder, rig_name), venue, rig)

  // The old drawings all go first, so that a run that stops partway doesn't leave a mix of plots.
  for name in replaced { io.remove(path_in(folder, name)) }
  for page in pages { io.save(path_in(folder, page.file_name), page.contents) }
}

fn path_in(folder: Path, name: Str) -> Path { "{folder}/{name}" }

fn refuse_inputs(path: Path, inputs: [Input]) {
  claim if succeeds {
    every input in inputs { io.is_same_file(path, input.path) returned false }
  }

  for input in inputs {
    if io.is_same_file(path, input.path) {
      why = "is {input.role}, so nothing was saved. Use another folder."
      fail Refusal { path: path.display(), why }
    }
  }
}

fn refuse_losing_kept_lamp(path: Path, venue: Venue, rig: Rig) {
  if io.stat(path)?.kind == :file and could_lose_kept_lamp(io.read(path), venue, rig) {
    why = "has a kept lamp that this run could lose, so nothing was saved. "
      + "To keep it, use --from with that file, and save in another folder."
    fail Refusal { path: path.display(), why }
  }
}

// Whether saving `rig` over a file with these contents could lose a kept lamp.
fn could_lose_kept_lamp(contents: [u8], venue: Venue, rig: Rig) -> Bool {
  text = contents.utf8() else return says_kept(contents)
  earlier = read_rig(text, venue) catch _ { return says_kept(contents) }
  not keeps_all(rig, earlier)
}

// An editor may have saved the file as UTF-16, which puts zeros between the letters.
fn says_kept(contents: [u8]) -> Bool {
  contents.filter(byte => byte != 0).lower_ascii().contains("kept")
}

pub fn card_name(number: Int) -> Text { "card-{number}.svg" }

fn is_card_name(name: Str) -> Bool {
  name.trim_prefix("card-").trim_suffix(".svg").to_int() is some(number)
    and number >= 1
    and name == card_name(number)
}

// A file of the church's own can have a card's name too.
fn is_old_card(folder: Path, name: Str) -> Bool {
  path = path_in(folder, name)
  is_card_name(name) and io.stat(path)?.kind == :file and is_card(io.read(path))
}
