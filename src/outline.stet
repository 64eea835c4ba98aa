// How a program is divided into scenes.

import ./coverage { Range }

pub type Kind = story | recap | titles | credits

pub data Scene { range: Range, name: Text, kind: Kind }

pub type Outline { pub readonly scenes: List<Scene> }
  // The scenes fill the program, with no gap or overlap.
  claim @scenes.size > 0 and @scenes[0].range.from == 0
  claim every i in 1..@scenes.size { @scenes[i - 1].range.to == @scenes[i].range.from }

pub fn Outline.new(take scenes: List<Scene>) -> Outline {
  require scenes.any(scene => scene.kind is :story) and scenes[0].range.from == 0
  require every i in 1..scenes.size { scenes[i - 1].range.to == scenes[i].range.from }
  claim result.scenes == old scenes

  Outline { scenes }
}
