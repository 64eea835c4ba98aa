// How a program is divided into scenes, and which of it is story.

import ./coverage { Range }
import ./units { Length, Position }

pub type Kind = story | recap | titles | credits

pub data Scene { range: Range, name: Text, kind: Kind }

pub type Outline {
  pub readonly scenes: List<Scene>,
  pub readonly story: List<Range>,
  pub readonly story_length: Length,
}
  // The scenes fill the program, with no gap or overlap.
  claim @scenes.size > 0 and @scenes[0].range.from == 0
  claim every i in 1..@scenes.size { @scenes[i - 1].range.to == @scenes[i].range.from }

  // The story is all of the `story` scenes, and nothing else.
  claim @story.size > 0 and coverage.are_apart(@story)
  claim every at: Int { coverage.covers(@story, at) == is_story(@scenes, at) }
  claim @story_length == coverage.count_covered(@story, units.max_position)

// Whether the program's millisecond `at` is in a `story` scene.
pub spec fn is_story(scenes: [Scene], at: Int) -> Bool {
  any scene in scenes {
    scene.kind is :story and scene.range.from <= at < scene.range.to
  }
}

pub fn Outline.new(take scenes: List<Scene>) -> Outline {
  require scenes.any(scene => scene.kind is :story) and scenes[0].range.from == 0
  require every i in 1..scenes.size { scenes[i - 1].range.to == scenes[i].range.from }
  claim result.scenes == old scenes

  story = coverage.merged(scenes.filter_map(story_range))
  Outline { scenes, story, story_length: coverage.covered_length(story) }
}

fn story_range(scene: Scene) -> Range? {
  if scene.kind is :story { scene.range } else { none }
}

// A program that has no listed scenes is all story, in slices that have no names.
pub fn Outline.sliced(length: Length, scene_length: Length) -> Outline {
  claim result.is_sliced(length, scene_length)
  claim result.length() == length and result.story_length == length and result.story_end() == length
  claim every at: Int { is_story(result.scenes, at) == (0 <= at < length) }

  scenes = List.filled_by(length.ceil_div(scene_length), index => {
    from = index * scene_length
    Scene { range: Range { from, to: min(from + scene_length, length) }, name: "", kind: :story }
  })

  story: List<Range> = [Range { from: 0, to: length }]
  proof coverage.lengths_add_up(story, units.max_position)
  Outline { scenes, story, story_length: length }
}

pub spec fn Outline.is_sliced(self, length: Int, scene_length: Int) -> Bool {
  (@scenes.size - 1) * scene_length < length <= @scenes.size * scene_length
    and @story.size == 1
    and @story[0].from == 0
    and @story[0].to == @story_length == length
    and every index, scene in @scenes {
      scene.range.from == index * scene_length
        and scene.range.to == min((index + 1) * scene_length, length)
        and scene.name == ""
        and scene.kind is :story
    }
}

pub fn Outline.whole(length: Length) -> Outline { Outline.sliced(length, length) }

pub fn Outline.length(self) -> Length { @scenes[@scenes.size - 1].range.to }

// Where the last story scene ends.
pub fn Outline.story_end(self) -> Length {
  claim is_story(@scenes, result - 1) and result <= @length()
  claim every at: Int {
    if is_story(@scenes, at) { at < result }
  }

  @story[@story.size - 1].to
}

// The index of the scene that holds a moment.
pub fn Outline.scene_at(self, moment: Position) -> Int {
  require moment < @length()
  claim 0 <= result < @scenes.size
  claim every index, scene in @scenes {
    (index < result) == (scene.range.to <= moment)
      and (index > result) == (moment < scene.range.from)
  }

  @scenes.partition_point(scene => scene.range.to <= moment)
}
