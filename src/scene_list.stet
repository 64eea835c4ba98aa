// Reads the list of programs' scenes, and checks everything in it.

import csv
import ./catalog { Catalog }
import ./coverage { Range }
import ./outline { Kind, Outline, Scene }
import ./units { Length, Position }

// The outline of each program that has rows.
pub type SceneList = Map<Text, Outline>

pub type Error { pub message: Text }

// `from` and `kind` are read as text, so that the message for a bad one can name its program.
data Row { program: Text, from: Text, name: Text, kind: Text }
Row is csv.Csv

// Reads CSV with the columns `program`, `from`, in seconds, `name` and `kind`. Other columns are
// ignored.
pub fn parse(text: Str, catalog: Catalog) -> SceneList {
  options = csv.Options { max_row_bytes: Size.largest() }
  rows = csv.decode_with<Row>(text, options, skip_empty_rows: true) catch e {
    fail Error { message: "{e}" }
  }

  var list = SceneList()
  for program, own_rows in rows.group_by(row => row.program) {
    listing = catalog.get(program) else fail Error { message: "{program} isn't in the catalog" }
    if listing.version_of is some(original) {
      fail Error { message: "{program} is a version of {original}, so it can't have scenes" }
    }

    list[program] = outline_of(program, own_rows.map(row => row.scene_to_the_end(listing.length)))
  }

  list
}

// The row's scene, as it would be if no other followed it.
fn Row.scene_to_the_end(self, length: Length) -> Scene {
  kind = Kind.from_name(@kind)
    else fail Error { message: "{@program} has a scene of the unknown kind \"{@kind}\"" }
  from = start_of(@from, length)
    else fail Error { message: "{@program} has a scene from \"{@from}\", which isn't inside it" }
  Scene { range: Range { from, to: length }, name: @name, kind }
}

fn start_of(text: Str, length: Length) -> Position? {
  seconds = try text.trim().to_float()
  from = try units.position_of(seconds)
  if seconds >= 0.0 and from < length { from } else { none }
}

// Puts a program's scenes in order, and ends each where the next begins.
fn outline_of(program: Str, take scenes: List<Scene>) -> Outline {
  scenes.sort_by(scene => scene.range.from)
  if scenes[0].range.from != 0 { fail Error { message: "{program} has no scene from 0" } }
  if not scenes.any(scene => scene.kind is :story) {
    fail Error { message: "{program} has no story scene" }
  }

  for next in 1..scenes.size {
    (from, to) = (scenes[next - 1].range.from, scenes[next].range.from)
    if from == to {
      fail Error { message: "{program} has two scenes from {F64(from) / 1000.0}" }
    }

    scenes[next - 1].range = Range { from, to }
  }

  Outline.new(scenes)
}
